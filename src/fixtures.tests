// Fingerprints at chosen distances from each other, grids that have them, and the uploads and
// photos for tests that work on a State, with no server.
import math { pi }
import random
import time { Date }
import server/attachments
import server/saved_state { Tx }
import ./fingerprint { Fingerprint, Grid }
import ./intake
import ./photo { Finding, Flag, Match, Photo, Serial, Verdict, VisitSnapshot }
import ./pose { PosedPrints }
import ./screening { Upload }
import ./state { State, Visit }

// Different seeds give unrelated fingerprints.
pub fn print_of(seed: Int) -> Fingerprint {
  var rng = random.new(u64.wrap(seed)), bands: [u16; 16] = [0; 16]
  for edit band in bands { band = u16(rng.below(65_536)) }
  Fingerprint { bands }
}

// Flips `count` bits, from bit `first` on. They're spread evenly over the bands, which is the
// hardest case for the index.
pub fn flipped(print: Fingerprint, count: Int, first: Int = 0) -> Fingerprint {
  var bands = print.bands
  for at in first..first + count { bands[at % 16] ^= u16(1) << (at / 16 % 16) }
  Fingerprint { bands }
}

const cosines: List<List<F64>> = List.filled_by(
  16,
  at => List.filled_by(32, x => (pi * (F64(x) + 0.5) * F64(at + 1) / 32.0).cos()),
)

// Adds up a wave for each bit, which is the inverse of making a fingerprint.
pub fn grid_with(print: Fingerprint) -> Grid {
  var grays = List.filled(1024, 128.0)
  for v, band in print.bands {
    for x in 0..32 {
      var height = 0.0
      for u in 0..16 {
        height += cosines[u][x] * if ((band >> u) & 1) == 1 { 0.49 } else { -0.49 }
      }

      for y in 0..32 { grays[y * 32 + x] += height * cosines[v][y] }
    }
  }

  grays.map(gray => u8(gray.round().to_int() else panic("it's finite")))
}

// Mirrors the grid left to right or not, and then turns it clockwise. This shares nothing with
// pose.stet.
pub fn posed(grid: Grid, is_mirrored: Bool, degrees: Int) -> Grid {
  var rows = List.filled_by(32, y => copy grid[32 * y..32 * y + 32])
  if is_mirrored { rows = rows.map(row => row.reversed()) }

  // A quarter turn makes each column a row, from the bottom up.
  for _ in 0..degrees / 90 {
    rows = List.filled_by(32, x => rows.reversed().map(row => row[x]))
  }

  rows.flat_map(row => copy row)
}

pub fn mirrored(grid: Grid) -> Grid { posed(grid, true, 0) }

pub fn turned(grid: Grid, degrees: Int) -> Grid { posed(grid, false, degrees) }

// Replaces the grid's right half with its left half's reflection. Half of its waves are then 0.
pub fn symmetric(grid: Grid) -> Grid {
  reflection = mirrored(grid)
  List.filled_by(1024, at => if at % 32 < 16 { grid[at] } else { reflection[at] })
}

pub fn double_room_visit() -> Visit {
  day = Date.from_day_number(0)
  Visit { hotel: "astor", room: "101", room_type: "double", day, round: 1, cleaner: "ann" }
}

pub fn upload_of(visit_id: Str, content: Str, print: Fingerprint) -> Upload {
  grid = grid_with(print)
  Upload {
    visit_id,
    visit: double_room_visit(),
    file: attachments.fake_file(content),
    media_type: "image/jpeg",
    grid,
    poses: PosedPrints(grid),
  }
}

// Submits a file that's new to its visit, and returns its photo's id.
pub fn submit_new(edit state: State, edit tx: Tx, upload: Upload) -> ignorable Text {
  :added(id) = intake.submit(edit state, edit tx, upload) else panic("the file is new to its visit")
  id
}

pub fn accepted(visit_id: Str = "visit", serial: Serial? = none) -> Photo {
  Photo {
    visit_id,
    visit: VisitSnapshot(double_room_visit()),
    uploaded_at: Moment.epoch(),
    file: attachments.fake_file(),
    media_type: "image/jpeg",
    flag: none,
    serial,
  }
}

pub fn flagged(visit_id: Str = "visit", distance: u8 = 3) -> Photo {
  matches = [Match { photo_id: "earlier", distance, is_same_file: false }]
  flag = Flag { threshold: 16, typical_distance: none, matches, match_count: 1 }
  Photo { ..accepted(visit_id), flag }
}

pub fn judged(photo: Photo, finding: Finding, by: Str = "sue") -> Photo {
  photo.with_verdict(Verdict { finding, note: "", supervisor: by, given_at: Moment.epoch() })
}

// Saves a photo with its grid and fingerprint, but doesn't screen it, number it or learn from it.
pub fn insert_photo(
  edit state: State,
  id: Str,
  take photo: Photo,
  print: Fingerprint = print_of(1),
) {
  state.photos.insert(id, photo)
  state.grids.insert(id, grid_with(print))
  state.index.insert(id, print)
}
