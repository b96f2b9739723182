// A picture's visual fingerprint, and the distance between two of them.
//
// A fingerprint has the signs of 16 by 16 low frequencies of the grid's cosine transform. The usual
// 64 bits would mostly describe a room's layout, which every room of its type shares.
import codec
import math { pi }

pub const side = 32
const frequency_count = 16

// 32 rows of 32 gray values, from the top left. 0 is black.
pub type Grid = List<u8> where it.size == side * side

pub fn grid_from_hex(text: Str) -> Grid? { Grid.of(try codec.from_hex(text)) }

// There's a band for each vertical frequency, with a bit for each horizontal one.
pub const band_count = frequency_count
pub const band_bits = frequency_count
pub data Fingerprint { bands: [u16; band_count] }

type Weight = Int where -1024 <= it <= 1024
type Wave = [Weight; side]

// The cosines of frequencies 1 to 16, as integers so that the sums are exact. Each adds up to 0, so
// a fingerprint ignores brightness. Changing these would change what saved fingerprints mean.
const waves: List<Wave> = List.filled_by(frequency_count, at => wave(at + 1))

fn wave(frequency: Int) -> Wave {
  var weights: Wave = [0; side]
  for x in 0..side {
    angle = pi * F64((2 * x + 1) * frequency) / F64(2 * side)
    weights[x] = (1024.0 * angle.cos()).round().to_int(-1024, 1024) else panic("it's a cosine")
  }

  weights
}

pub fn Fingerprint.new(grid: Grid) -> Fingerprint {
  claim never panics
  claim terminates

  var bands: [u16; band_count] = [0; band_count]
  for bit in 0..band_bits {
    var rows: [i32; side] = [0; side]
    for y in 0..side { rows[y] = weigh_row(waves[bit], grid, y) }
    for band in 0..band_count {
      if weigh_rows(waves[band], rows) > 0 { bands[band] |= u16(1) << bit }
    }
  }

  Fingerprint { bands }
}

fn weigh_row(weights: Wave, grid: Grid, y: Int) -> i32 {
  require 0 <= y < side
  claim never panics
  claim terminates

  var total = 0
  for x in 0..side { total += weights[x] * Int(grid[y * side + x]) }
  i32(total)
}

fn weigh_rows(weights: Wave, rows: [i32; side]) -> Int {
  claim never panics
  claim terminates

  var total = 0
  for y in 0..side { total += weights[y] * Int(rows[y]) }
  total
}

pub fn Fingerprint.hex(self) -> Text { @bands.map(band => band.hex(4)).join("") }

// How many bits differ. It's about 128 for unrelated pictures.
pub type Distance = Int where 0 <= it <= band_count * band_bits

pub fn distance(a: Fingerprint, b: Fingerprint) -> Distance {
  claim result
    == range_list(0, band_count).sum(band => (a.bands[band] ^ b.bands[band]).count_ones())

  var total = 0
  for band in 0..band_count { total += (a.bands[band] ^ b.bands[band]).count_ones() }
  total
}
