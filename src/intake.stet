// What becomes of an upload.
import error
import server/saved_state { Tx }
import ./answers
import ./fingerprint { Fingerprint }
import ./learning
import ./photo { Photo, VisitSnapshot }
import ./pose { PosedPrints }
import ./screening { Upload }
import ./screening_spec { is_fresh, is_retry, was_screened }
import ./serials
import ./state { State }

// Before you raise this, see `file_owner` in uploads.stet.
const max_photos_per_visit = 50

// The id of the new photo, or of the one that was sent again.
pub type Outcome = added(Text) | retry(Text)

spec fn Outcome.photo_id(self) -> Text {
  match self {
    :added(id) | :retry(id) => id
  }
}

// This searches and saves in one change, so two copies that arrive together can't miss each other.
pub fn submit(edit state: State, edit tx: Tx, upload: Upload) -> Outcome {
  // The route works the fingerprints out before the change, since other writers wait for that.
  proved require upload.poses == PosedPrints(upload.grid)

  spec photo_count = (old state).photos.count_by(it => it.visit, upload.visit_id)

  // Whatever the answer is, it's remembered, and `State.rules` proves that it's never forgotten.
  claim if succeeds {
    state.has_answered(upload.visit_id, upload.file.sha256, result.photo_id())
  }

  // So a file that's been answered is a retry from then on, whatever has been learned or judged.
  claim every id: Text {
    if (old state).has_answered(upload.visit_id, upload.file.sha256, id) {
      succeeds
        and result is :retry(first)
        and (old state).has_answered(upload.visit_id, upload.file.sha256, first)
        and identical(state, old state)
    }
  }

  // Any other file is added, so it can't get another file's verdict.
  claim if succeeds and result is :retry(_) { is_retry(old state, upload.probe()) }

  // Whatever has been learned, a file that's been sent before never reaches a hotel without a
  // review. Nor does a near-exact copy, unless it's a retake.
  claim if succeeds
      and result is :added(id)
      and state.photos.row(id) is some(new)
      and new.status() != :under_review {
    new.status() == :accepted
      and (old state).is_new_file(upload.file.sha256)
      and (new.retake is not none or is_fresh(old state, upload.probe(), 4))
  }

  // Only a visit's limit refuses an upload, and looking like another picture never does.
  claim if fails { identical(state, old state) and photo_count >= 50 }

  // A new photo is the upload's own, and it replaces none.
  claim if succeeds and result is :added(id) {
    (old state).photos.row(id) is none
      and state.photos.differs_only_at((old state).photos, id)
      and state.photos.row(id) is some(new)
      and identical(new.file, upload.file)
      and new.media_type == upload.media_type
      and new.visit_id == upload.visit_id
      and new.visit == VisitSnapshot(upload.visit)
      and new.uploaded_at == (old tx).now
      and state.grids.row(id) == upload.grid
      and state.index.prints.row(id) == Fingerprint(upload.grid)
  }

  // It's a retake, flagged or fresh just when it should be, and its status follows from which.
  claim if succeeds and result is :added(id) {
    was_screened(old state, state, id)
      and state.photos.row(id) is some(new)
      and match (new.retake, new.flag) {
        (some(retake), _) => (old state).photos.row(retake.original_id)?.status() == new.status()
          and identical(state.calibrations, (old state).calibrations)
        (none, some(_)) => new.status() == :under_review
        (none, none) => new.status() == :accepted
      }
  }

  claim state.samples_only_new_visits_since(old state)

  if answers.for_visit(state, upload.visit_id, upload.file.sha256) is some(id) { return :retry(id) }

  if state.photos.count_by(it => it.visit, upload.visit_id) >= max_photos_per_visit {
    fail error.conflict("this visit has too many pictures", code: "too_many_photos")
  }

  probe = upload.probe()
  calibration = state.calibration(upload.visit.type_key())
  threshold = calibration.threshold()
  retake = screening.retake_for(state, probe, threshold)
  flag = if retake is none {
    screening.flag_for(state, probe, threshold, calibration)
  } else {
    none
  }

  id = tx.new_id()
  Upload { visit_id, visit, file, media_type, grid, poses } = upload
  photo = Photo {
    visit_id,
    visit: VisitSnapshot(visit),
    uploaded_at: tx.now,
    file,
    media_type,
    flag,
    retake,
  }

  state.photos.insert(id, photo)
  state.grids.insert(id, grid)
  state.index.insert(id, poses.in_pose(:as_sent))
  serials.number_if_accepted(edit state, id)
  if flag is none and retake is none {
    spec saved = state
    learning.learn_from_accepted(edit state, id, poses)
    proof learning.new_photo_samples_only_a_new_visit(old state, saved, state, id)
  }

  :added(id)
}
