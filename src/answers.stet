// Finds the photo that was the answer when a file was sent. That's the file's own photo, unless an
// old release answered with another, so only this module needs to search `State.legacy_answers`.
import ./state { State }

// Whether the photo `id` was the answer when its visit was sent this file.
pub fn is_same_file(state: State, sha256: Str, id: Str) -> Bool {
  claim result == state.is_same_file(sha256, id)

  photo = state.photo(id)
  photo.file.sha256 == sha256 or state.legacy_answers.get((photo.visit_id, sha256)) == id
}

// Returns the photo that a retry gets. That mustn't depend on a threshold or a status, since those
// change.
pub fn for_visit(state: State, visit_id: Str, sha256: Str) -> Text? {
  claim match result {
    some(id) => state.has_answered(visit_id, sha256, id)
    none => every id: Text { not state.has_answered(visit_id, sha256, id) }
  }

  own_photos = state.photos.all_with_key(it => it.visit, visit_id).keys()
  own_photos.first_where(id => is_same_file(state, sha256, id))
}

pub fn is_new_file(state: State, sha256: Str) -> Bool {
  claim result == state.is_new_file(sha256)

  for_any_visit(state, sha256).is_empty()
}

// Returns every photo that `is_same_file` holds for, by the two tables' indexes.
pub fn for_any_visit(state: State, sha256: Str) -> Set<Text> {
  claim every id: Text { result.has(id) == state.is_same_file(sha256, id) }

  var ids = Set.of(state.photos.all_with_key(it => it.sha256, sha256).keys())
  for row in state.legacy_answers.all_with_key(it => it.sha256, sha256) {
    invariant every id: Text {
      if ids.has(id) { state.is_same_file(sha256, id) }
    }

    invariant every id: Text {
      if state.is_same_file(sha256, id) and state.photos.row(id) is some(earlier) {
        ids.has(id) or _rest.rows_left().get((earlier.visit_id, sha256)) == id
      }
    }

    ((visit_id, _), id) = (row.key(), row.value())
    if state.photo(id).visit_id != visit_id { panic("a legacy answer is its visit's own photo") }
    ids.add(id)
  }

  ids
}
