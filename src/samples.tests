// Fingerprints at chosen distances from each other, and grids and uploads that have them.
import math { pi }
import random
import time { Date }
import server/attachments
import ./fingerprint { Fingerprint, Grid }
import ./screening { Upload }
import ./state { Visit }

// Different seeds give unrelated fingerprints.
pub fn print_of(seed: Int) -> Fingerprint {
  var rng = random.new(u64.wrap(seed)), bands: [u16; 16] = [0; 16]
  for edit band in bands { band = u16(rng.below(65_536)) }
  Fingerprint { bands }
}

// Flips `count` bits, from bit `first` on. They're spread evenly over the bands, which is the
// hardest case for the index.
pub fn flipped(print: Fingerprint, count: Int, first: Int = 0) -> Fingerprint {
  var bands = print.bands
  for at in first..first + count { bands[at % 16] ^= u16(1) << (at / 16 % 16) }
  Fingerprint { bands }
}

const cosines: List<List<F64>> = List.filled_by(
  16,
  at => List.filled_by(32, x => (pi * (F64(x) + 0.5) * F64(at + 1) / 32.0).cos()),
)

// Adds up a wave for each bit, which is the inverse of making a fingerprint.
pub fn grid_with(print: Fingerprint) -> Grid {
  var grays = List.filled(1024, 128.0)
  for v, band in print.bands {
    for x in 0..32 {
      var height = 0.0
      for u in 0..16 {
        height += cosines[u][x] * if ((band >> u) & 1) == 1 { 0.49 } else { -0.49 }
      }

      for y in 0..32 { grays[y * 32 + x] += height * cosines[v][y] }
    }
  }

  grays.map(gray => u8(gray.round().to_int() else panic("it's finite")))
}

pub fn double_room_visit() -> Visit {
  day = Date.from_day_number(0)
  Visit { hotel: "astor", room: "101", room_type: "double", day, round: 1, cleaner: "ann" }
}

// This is for a test that works on a State, with no server.
pub fn upload_of(visit_id: Str, content: Str, print: Fingerprint) -> Upload {
  Upload {
    visit_id,
    visit: double_room_visit(),
    file: attachments.fake_file(content),
    media_type: "image/jpeg",
    grid: grid_with(print),
    print,
  }
}
