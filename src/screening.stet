// Compares an upload with the earlier photos, to tell a retry and a possible reuse from a fresh
// picture.
import server/attachments
import ./distance_index { Radius }
import ./fingerprint { distance, Fingerprint, Grid }
import ./photo { Flag, Match }
import ./state { State, Visit }

pub data Upload {
  visit_id: Text,
  visit: Visit,
  file: attachments.File,
  media_type: Text,
  grid: Grid,
  print: Fingerprint,
}

// A phone may compress a picture again before it retries, which moves the fingerprint about this
// far.
const recompression_distance = 8

// A covered lens matches every other covered lens, so a flag can't list all of its matches.
const max_listed_matches = 10

// Whether the upload is the photo `id`, sent again for the same visit.
pub spec fn is_retry_of(state: State, upload: Upload, threshold: Int, id: Text) -> Bool {
  state.has_answered(upload.visit_id, upload.file.sha256, id)
    or is_look_alike_of(state, upload, threshold, id)
}

spec fn is_look_alike_of(state: State, upload: Upload, threshold: Int, id: Text) -> Bool {
  state.photos.row(id) is some(earlier)
    and earlier.visit_id == upload.visit_id
    and earlier.status() != :rejected
    and state.index.is_near(id, upload.print, max(threshold, 8))
}

// Whether the photo `id` is another visit's, and is the same file or unusually close.
pub spec fn is_match(state: State, upload: Upload, threshold: Int, id: Text) -> Bool {
  state.photos.row(id) is some(earlier)
    and earlier.visit_id != upload.visit_id
    and (earlier.file.sha256 == upload.file.sha256
      or state.index.is_near(id, upload.print, threshold))
}

// Returns the photo that was the answer when this file was sent for this visit before. That mustn't
// depend on a threshold or a status, since those change.
pub fn earlier_answer(state: State, upload: Upload) -> Text? {
  claim match result {
    some(id) => state.has_answered(upload.visit_id, upload.file.sha256, id)
    none => every id: Text {
      not state.has_answered(upload.visit_id, upload.file.sha256, id)
    }
  }

  remembered = state.look_alikes.get((upload.visit_id, upload.file.sha256))
  own_photos = state.photos.all_with_key(it => it.visit, upload.visit_id).keys()
  own_photos.first_where(
    id => remembered == id or state.photo(id).file.sha256 == upload.file.sha256
  )
}

// Returns the photo of the upload's own visit that it looks most like, if any is close enough. A
// rejected photo doesn't count, since a new file would then be rejected just for looking like it.
pub fn look_alike(state: State, upload: Upload, threshold: Radius) -> Text? {
  claim match result {
    some(id) => is_look_alike_of(state, upload, threshold, id)
    none => every id: Text { not is_look_alike_of(state, upload, threshold, id) }
  }

  own_photos = state.photos.all_with_key(it => it.visit, upload.visit_id).keys()
  var repeated = List<Match>()
  for at, id in own_photos {
    invariant every found in repeated { is_look_alike_of(state, upload, threshold, found.photo_id) }
    invariant if repeated.is_empty() {
      every done in 0..at {
        not is_look_alike_of(state, upload, threshold, own_photos[done])
      }
    }

    found = compare(state, upload, id)
    looks_the_same = found.distance <= max(threshold, recompression_distance)
    if looks_the_same and state.photo(id).status() != :rejected { repeated.push(found) }
  }

  repeated.min_by(closeness)?.photo_id
}

pub fn flag_for(state: State, upload: Upload, threshold: Radius) -> Flag? {
  claim match result {
    some(flag) => flag.threshold == threshold
      and every found in flag.matches { is_match(state, upload, threshold, found.photo_id) }
    none => every id: Text { not is_match(state, upload, threshold, id) }
  }

  matches = all_matches(state, upload, threshold).sorted_by(closeness)
  if matches.is_empty() { return none }
  Flag {
    threshold,
    typical_distance: state.calibration(upload.visit).typical_distance(),
    matches: matches.first_items(max_listed_matches),
    match_count: matches.size,
  }
}

fn all_matches(state: State, upload: Upload, threshold: Radius) -> List<Match> {
  claim every found in result { is_match(state, upload, threshold, found.photo_id) }
  claim every id: Text {
    if is_match(state, upload, threshold, id) {
      any found in result { found.photo_id == id }
    }
  }

  // The grid is the sender's word, so a file that's been seen before counts whatever its grid is.
  var candidates = state.index.near(upload.print, threshold)
  candidates.extend(state.photos.all_with_key(it => it.sha256, upload.file.sha256).keys())

  var matches = List<Match>()
  for id in candidates {
    invariant every found in matches { is_match(state, upload, threshold, found.photo_id) }
    invariant every other: Text {
      if is_match(state, upload, threshold, other) and not _rest.has(other) {
        any found in matches { found.photo_id == other }
      }
    }

    if state.photo(id).visit_id != upload.visit_id { matches.push(compare(state, upload, id)) }
  }

  matches
}

fn compare(state: State, upload: Upload, id: Str) -> Match {
  Match {
    photo_id: id,
    distance: distance(state.print(id), upload.print),
    is_same_file: state.photo(id).file.sha256 == upload.file.sha256,
  }
}

// Ids are in order of time, so the likely original comes first in a tie.
fn closeness(found: Match) -> (Bool, Int, Str) {
  (not found.is_same_file, found.distance, found.photo_id)
}
