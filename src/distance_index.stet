// Finds the fingerprints that are near a given one, without comparing them all.
//
// This is multi-index hashing. If two fingerprints differ in under 16 bits, one of their 16 bands
// is the same in both. If they differ in under 32, one band differs by a bit at most. So each
// fingerprint is filed under all of its bands, and a search only looks in those few buckets.
import server/store
import ./fingerprint { band_bits, band_count, distance, Fingerprint }
import ./pose { PosedPrints }

pub const max_radius = 2 * band_count - 1
pub type Radius = Int where 0 <= it <= max_radius

type Band = Int where 0 <= it < band_count

data Buckets { band: store.Index<(Int, u16)> }

Buckets is store.Indexes<Text, Fingerprint> {
  fn add_keys(edit self, _id: Text, print: Fingerprint) {
    claim every band in 0..band_count { @band.has((band, print.bands[band])) }

    for band in 0..band_count { @band.add((band, print.bands[band])) }
  }
}

pub type DistanceIndex {
  pub readonly prints: store.Table<Text, Fingerprint, store.InMemory, Buckets> = store.Table(),
}

pub DistanceIndex is store.Tables

pub fn DistanceIndex.new() -> DistanceIndex { DistanceIndex {} }

pub fn DistanceIndex.insert(edit self, id: Str, print: Fingerprint) { @prints.insert(id, print) }

// What comparing all eight poses with the fingerprint `id` would say.
pub spec fn DistanceIndex.is_similar(self, id: Text, poses: PosedPrints, radius: Int) -> Bool {
  @prints.row(id) is some(print) and poses.distance_to(print) <= radius
}

pub fn DistanceIndex.similar(self, poses: PosedPrints, radius: Radius) -> Set<Text> {
  claim every id: Text { result.has(id) == @is_similar(id, poses, radius) }

  var found = Set<Text>()
  for at, query in poses.prints {
    invariant every id: Text {
      found.has(id) == any done in 0..at { @is_near(id, poses.prints[done], radius) }
    }

    // A covered lens is the same in every pose, and has the most matches to go through.
    if not poses.prints[..at].has(query) { found.add_all(@near(query, radius)) }
  }

  found
}

// What comparing `query` with the fingerprint `id` would say.
spec fn DistanceIndex.is_near(self, id: Text, query: Fingerprint, radius: Int) -> Bool {
  @prints.row(id) is some(print) and distance(print, query) <= radius
}

fn DistanceIndex.near(self, query: Fingerprint, radius: Radius) -> Set<Text> {
  claim every id: Text { result.has(id) == @is_near(id, query, radius) }

  var found = Set<Text>()
  for band in 0..band_count {
    invariant every id: Text {
      if found.has(id) { @is_near(id, query, radius) }
    }

    invariant every id: Text {
      if @is_near(id, query, radius) and not found.has(id) and @prints.row(id) is some(print) {
        every done in 0..band {
          (print.bands[done] ^ query.bands[done]).count_ones() > radius / band_count
        }
      }
    }

    @search_band(band, query, radius, edit found)
  }

  prove every id: Text {
    if @is_near(id, query, radius) { found.has(id) }
  } by {
    if @prints.row(id) is some(print) { some_band_is_close(print, query, radius) }
  }

  found
}

// Adds the matches that differ from `query` in this band by no more than its share of the radius.
fn DistanceIndex.search_band(
  self,
  band: Band,
  query: Fingerprint,
  radius: Radius,
  edit found: Set<Text>,
) {
  claim every id: Text {
    if (old found).has(id) { found.has(id) }
  }

  claim every id: Text {
    if found.has(id) { (old found).has(id) or @is_near(id, query, radius) }
  }

  claim every id: Text {
    if @is_near(id, query, radius) and not found.has(id) and @prints.row(id) is some(print) {
      (print.bands[band] ^ query.bands[band]).count_ones() > radius / band_count
    }
  }

  @search_bucket(band, query.bands[band], query, radius, edit found)
  if radius < band_count { return }
  for bit in 0..band_bits {
    invariant every id: Text {
      if @is_near(id, query, radius) and not found.has(id) and @prints.row(id) is some(print) {
        print.bands[band] != query.bands[band]
          and every done in 0..bit { print.bands[band] != flip(query.bands[band], done) }
      }
    }

    @search_bucket(band, flip(query.bands[band], bit), query, radius, edit found)
  }

  prove every id: Text {
    if @is_near(id, query, radius) and not found.has(id) and @prints.row(id) is some(print) {
      (print.bands[band] ^ query.bands[band]).count_ones() > 1
    }
  } by {
    if @prints.row(id) is some(print) { one_flip_apart(print.bands[band], query.bands[band]) }
  }
}

fn flip(bits: u16, bit: Int) -> u16 {
  require 0 <= bit < band_bits

  bits ^ (u16(1) << bit)
}

// Adds the matches that have exactly these bits in this band.
fn DistanceIndex.search_bucket(
  self,
  band: Band,
  bits: u16,
  query: Fingerprint,
  radius: Radius,
  edit found: Set<Text>,
) {
  claim every id: Text {
    if (old found).has(id) { found.has(id) }
  }

  claim every id: Text {
    if found.has(id) { (old found).has(id) or @is_near(id, query, radius) }
  }

  claim every id: Text {
    if @is_near(id, query, radius)
        and @prints.row(id) is some(print)
        and print.bands[band] == bits {
      found.has(id)
    }
  }

  for row in @prints.all_with_key(it => it.band, (band, bits)) {
    invariant every id: Text {
      if @is_near(id, query, radius)
          and @prints.row(id) is some(print)
          and print.bands[band] == bits {
        found.has(id) or _rest.rows_left().get(id) is not none
      }
    }

    if distance(row.value(), query) <= radius { found.add(row.key()) }
  }
}

proof fn some_band_is_close(a: Fingerprint, b: Fingerprint, radius: Radius) {
  claim if distance(a, b) <= radius {
    any band in 0..band_count {
      (a.bands[band] ^ b.bands[band]).count_ones() <= radius / band_count
    }
  }
}

proof fn one_flip_apart(a: u16, b: u16) {
  claim if (a ^ b).count_ones() <= 1 {
    a == b or any bit in 0..band_bits { a == flip(b, bit) }
  }
}
