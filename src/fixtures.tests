// Fingerprints at chosen distances from each other, and grids and uploads that have them.
import math { pi }
import random
import time { Date }
import server/attachments
import ./fingerprint { Fingerprint, Grid }
import ./pose { PosedPrints }
import ./screening { Upload }
import ./state { Visit }

// Different seeds give unrelated fingerprints.
pub fn print_of(seed: Int) -> Fingerprint {
  var rng = random.new(u64.wrap(seed)), bands: [u16; 16] = [0; 16]
  for edit band in bands { band = u16(rng.below(65_536)) }
  Fingerprint { bands }
}

// Flips `count` bits, from bit `first` on. They're spread evenly over the bands, which is the
// hardest case for the index.
pub fn flipped(print: Fingerprint, count: Int, first: Int = 0) -> Fingerprint {
  var bands = print.bands
  for at in first..first + count { bands[at % 16] ^= u16(1) << (at / 16 % 16) }
  Fingerprint { bands }
}

const cosines: List<List<F64>> = List.filled_by(
  16,
  at => List.filled_by(32, x => (pi * (F64(x) + 0.5) * F64(at + 1) / 32.0).cos()),
)

// Adds up a wave for each bit, which is the inverse of making a fingerprint.
pub fn grid_with(print: Fingerprint) -> Grid {
  var grays = List.filled(1024, 128.0)
  for v, band in print.bands {
    for x in 0..32 {
      var height = 0.0
      for u in 0..16 {
        height += cosines[u][x] * if ((band >> u) & 1) == 1 { 0.49 } else { -0.49 }
      }

      for y in 0..32 { grays[y * 32 + x] += height * cosines[v][y] }
    }
  }

  grays.map(gray => u8(gray.round().to_int() else panic("it's finite")))
}

// Mirrors the grid left to right or not, and then turns it clockwise. This shares nothing with
// pose.stet.
pub fn posed(grid: Grid, is_mirrored: Bool, degrees: Int) -> Grid {
  var rows = List.filled_by(32, y => copy grid[32 * y..32 * y + 32])
  if is_mirrored { rows = rows.map(row => row.reversed()) }

  // A quarter turn makes each column a row, from the bottom up.
  for _ in 0..degrees / 90 {
    rows = List.filled_by(32, x => rows.reversed().map(row => row[x]))
  }

  rows.flat_map(row => copy row)
}

pub fn mirrored(grid: Grid) -> Grid { posed(grid, true, 0) }

pub fn turned(grid: Grid, degrees: Int) -> Grid { posed(grid, false, degrees) }

// Replaces the grid's right half with its left half's reflection. Half of its waves are then 0.
pub fn symmetric(grid: Grid) -> Grid {
  reflection = mirrored(grid)
  List.filled_by(1024, at => if at % 32 < 16 { grid[at] } else { reflection[at] })
}

pub fn double_room_visit() -> Visit {
  day = Date.from_day_number(0)
  Visit { hotel: "astor", room: "101", room_type: "double", day, round: 1, cleaner: "ann" }
}

// This is for a test that works on a State, with no server.
pub fn upload_of(visit_id: Str, content: Str, print: Fingerprint) -> Upload {
  grid = grid_with(print)
  Upload {
    visit_id,
    visit: double_room_visit(),
    file: attachments.fake_file(content),
    media_type: "image/jpeg",
    grid,
    poses: PosedPrints(grid),
  }
}
