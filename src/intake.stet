// What becomes of an upload.
import error
import server/attachments
import server/saved_state { Tx }
import ./fingerprint { Fingerprint, Grid }
import ./photo { Photo }
import ./state { State, Visit }

// Together these stay within the store's quota of 1 GiB for each owner of files, which is a visit.
pub const max_picture_bytes = 20 << 20
pub const max_photos_per_visit = 50

pub data Upload {
  visit_id: Text,
  visit: Visit,
  file: attachments.File,
  media_type: Text,
  grid: Grid,
  print: Fingerprint,
}

// The id of the new photo, or of the one that was sent again.
pub type Outcome = added(Text) | retry(Text)

// This searches and saves in one change, so two copies that arrive together can't miss each other.
pub fn submit(edit state: State, edit tx: Tx, upload: Upload) -> Outcome {
  if retried_photo(state, upload) is some(id) { return :retry(id) }
  if state.photos.count_by(it => it.visit, upload.visit_id) >= max_photos_per_visit {
    fail error.conflict("this visit has too many pictures", code: "too_many_photos")
  }

  id = tx.new_id()
  Upload { visit_id, visit, file, media_type, grid, print } = upload
  state.photos.insert(id, Photo { visit_id, visit, uploaded_at: tx.now, file, media_type })
  state.grids.insert(id, grid)
  state.index.insert(id, print)
  :added(id)
}

// Returns the photo of the upload's own visit that it repeats.
fn retried_photo(state: State, upload: Upload) -> Text? {
  for row in state.photos.all_with_key(it => it.visit, upload.visit_id) {
    if row.value().file.sha256 == upload.file.sha256 { return row.key() }
  }

  none
}
