// A picture's visual fingerprint, and the distance between two of them.
//
// A fingerprint has the signs of 16 by 16 low frequencies of the grid's cosine transform. The usual
// 64 bits would mostly describe a room's layout, which every room of its type shares.
import codec
import math { pi }

pub const side = 32
const frequency_count = 16

// 32 rows of 32 gray values, from the top left. 0 is black.
pub type Grid = List<u8> where it.size == side * side

pub fn grid_from_hex(text: Str) -> Grid? { Grid.of(try codec.from_hex(text)) }

// There's a band for each vertical frequency, with a bit for each horizontal one.
pub const band_count = frequency_count
pub const band_bits = frequency_count
pub data Fingerprint { bands: [u16; band_count] }

// The cosines of frequencies 1 to 16, as integers so that the sums are exact. Each adds up to 0, so
// a fingerprint ignores brightness. Changing these would change what saved fingerprints mean.
const waves: List<List<Int>> = List.filled_by(frequency_count, at => wave(at + 1))

fn wave(frequency: Int) -> List<Int> {
  List.filled_by(side, x => {
    angle = pi * F64((2 * x + 1) * frequency) / F64(2 * side)
    (1024.0 * angle.cos()).round().to_int() else panic("a cosine is finite")
  })
}

pub fn Fingerprint.new(grid: Grid) -> Fingerprint {
  var bands: [u16; band_count] = [0; band_count]
  for bit in 0..band_bits {
    rows = List.filled_by(side, y => weigh(waves[bit], x => Int(grid[y * side + x])))
    for band in 0..band_count {
      if weigh(waves[band], y => rows[y]) > 0 { bands[band] |= u16(1) << bit }
    }
  }

  Fingerprint { bands }
}

fn weigh(weights: [Int], value_at: fn(Int) -> Int) -> Int {
  var total = 0
  for at, weight in weights { total += weight * value_at(at) }
  total
}

pub fn Fingerprint.hex(self) -> Text { @bands.map(band => band.hex(4)).join("") }

// How many bits differ. It's about 128 for unrelated pictures.
pub type Distance = Int where 0 <= it <= band_count * band_bits

pub fn distance(a: Fingerprint, b: Fingerprint) -> Distance {
  claim result
    == range_list(0, band_count).sum(band => (a.bands[band] ^ b.bands[band]).count_ones())

  var total = 0
  for band in 0..band_count { total += (a.bands[band] ^ b.bands[band]).count_ones() }
  total
}
