// Who may see what. A route that's only for supervisors takes an `http.Staff`, and the others ask
// this module.
import error
import server/http { SignedIn }
import server/saved_state { Tx }
import ./answers
import ./photo { Flag, Photo }
import ./screening { Upload }
import ./screening_spec { is_retry }
import ./state { Hotel, State, supervisor_role, supervisors, Visit }

// Who is asking, with the cleaner's or the hotel's id.
pub type Viewer = supervisor | cleaner(Text) | hotel(Text)

pub fn viewer_for(state: State, caller: SignedIn<Text>) -> Viewer {
  claim if succeeds {
    match result {
      :supervisor => caller.role >= supervisor_role
      :cleaner(id) => id == caller.id and state.accounts.row(id) == some(:cleaner)
      :hotel(id) => state.accounts.row(caller.id) == some(:hotel(id))
    }
  }

  if caller.role >= supervisor_role { return :supervisor }
  match state.accounts.get(caller.id) {
    some(:cleaner) => :cleaner(caller.id)
    some(:hotel(id)) => :hotel(id)
    none => fail error.forbidden()
  }
}

// The index key that the viewer's lists are kept under.
pub fn Viewer.audience(self) -> Text {
  match self {
    :supervisor => supervisors
    :cleaner(id) | :hotel(id) => id
  }
}

pub fn Viewer.may_see_hotel(self, state: State, id: Str) -> Bool {
  match self {
    :supervisor => true
    :cleaner(cleaner) => state.visits.count_by(it => it.workplace, (cleaner, id)) > 0
    :hotel(own) => own == id
  }
}

// A row that the viewer may not see gets 404, as if it didn't exist.
pub fn hotel(state: State, viewer: Viewer, id: Str) -> Hotel {
  if not viewer.may_see_hotel(state, id) { fail error.not_found() }
  error.found(state.hotels.get(id))
}

// A cleaner may see a hotel that they work at, but not all of its pictures.
pub fn hotel_to_fetch_for(state: State, viewer: Viewer, id: Str) -> Hotel {
  if viewer is :cleaner(_) { fail error.not_found() }
  hotel(state, viewer, id)
}

pub fn Viewer.may_see_visit(self, visit: Visit) -> Bool {
  match self {
    :supervisor => true
    :cleaner(id) => visit.cleaner == id
    :hotel(id) => visit.hotel == id
  }
}

pub fn visit(state: State, viewer: Viewer, id: Str) -> Visit {
  found = error.found(state.visits.get(id))
  if not viewer.may_see_visit(found) { fail error.not_found() }
  found
}

// A former cleaner who sent a photo may be retrying it, which can't be told until the file has
// arrived. So call `check_upload` then.
pub fn visit_to_photograph(state: State, tx: Tx, id: Str) -> Visit {
  claim succeeds
    == (state.visits.row(id) is some(saved)
      and (saved.cleaner == tx.user_id or any photo_id: Text {
        state.photos.row(photo_id) is some(sent)
          and sent.visit_id == id
          and sent.sender() == tx.user_id
      }))

  claim if succeeds { state.visits.row(id) == result }

  found = error.found(state.visits.get(id))
  may_send = found.cleaner == tx.user_id
    or state.photos.all_with_key(it => it.visit, id).values().any(it => it.sender() == tx.user_id)
  if not may_send { fail error.not_found() }
  found
}

// Anyone but the visit's cleaner can only retry a photo of their own.
pub fn check_upload(state: State, tx: Tx, upload: Upload) {
  spec has_visit_now = upload.visit.cleaner == tx.user_id
  claim if has_visit_now { succeeds }
  claim if succeeds and not has_visit_now {
    any id: Text {
      state.has_answered(upload.visit_id, upload.file.sha256, id)
        and state.photos.row(id) is some(first)
        and first.sender() == tx.user_id
    }
  }

  // A file that was kept as their photo is never refused.
  claim if fails and is_retry(state, upload.probe()) {
    any id: Text {
      state.has_answered(upload.visit_id, upload.file.sha256, id)
        and state.photos.row(id) is some(first)
        and first.sender() != tx.user_id
    }
  }

  if upload.visit.cleaner == tx.user_id { return }
  first_id = error.found(answers.for_visit(state, upload.visit_id, upload.file.sha256))
  if state.photo(first_id).sender() != tx.user_id { fail error.not_found() }
}

pub fn photo_to_judge(state: State, tx: Tx, id: Str) -> Photo {
  if tx.role < supervisor_role { fail error.forbidden() }
  error.found(state.photos.get(id))
}

// A trace shows every hotel's pictures, whatever their status.
pub fn photo_to_trace(state: State, role: Int, id: Str) -> Photo {
  claim succeeds == (role >= supervisor_role and state.photos.row(id) is not none)

  if role < supervisor_role { fail error.forbidden() }
  error.found(state.photos.get(id))
}

// A visit's new cleaner sees its earlier photos, since an upload may be a retry or a retake of one.
pub fn Viewer.may_see_photo(self, state: State, photo: Photo) -> Bool {
  match self {
    :supervisor => true
    :cleaner(id) => photo.sender() == id or state.visits.get(photo.visit_id)?.cleaner == id
    :hotel(id) => photo.visit.hotel == id and photo.status() == :accepted
  }
}

// A cleaner's own list has just the photos that they sent, whoever has their visits now.
pub fn Viewer.has_in_own_list(self, photo: Photo) -> Bool {
  match self {
    :supervisor => true
    :cleaner(id) => photo.sender() == id
    :hotel(id) => photo.visit.hotel == id
  }
}

pub spec fn sent_it_or_has_its_visit(state: State, cleaner: Text, saved: Photo) -> Bool {
  saved.sender() == cleaner or state.visits.row(saved.visit_id)?.cleaner == cleaner
}

pub fn photo(state: State, viewer: Viewer, id: Str) -> Photo {
  claim succeeds
    == (state.photos.row(id) is some(saved) and match viewer {
      :supervisor => true
      :cleaner(cleaner) => sent_it_or_has_its_visit(state, cleaner, saved)
      :hotel(own) => saved.visit.hotel == own and saved.status() == :accepted
    })

  claim if succeeds { state.photos.row(id) == result }

  found = error.found(state.photos.get(id))
  if not viewer.may_see_photo(state, found) { fail error.not_found() }
  found
}

// A hotel isn't told that a picture was ever in doubt, or that it's a retake.
pub fn Viewer.may_see_flags(self) -> Bool { self is not :hotel(_) }

pub fn Viewer.visible_sender(self, photo: Photo) -> Text? {
  if self == :supervisor { photo.sender() } else { none }
}

// A retake can wait on another cleaner's flag, and its sender needs that after a handover too.
fn Viewer.sent_retake_held_by(self, state: State, flagged_id: Str, flagged: Photo) -> Bool {
  :cleaner(id) = self else return false
  state.photos
    .all_with_key(it => it.visit, flagged.visit_id)
    .values()
    .any(other => other.sender() == id and other.retake?.flagged_id == flagged_id)
}

spec fn is_entitled_to_flag(state: State, viewer: Viewer, id: Text, flagged: Photo) -> Bool {
  match viewer {
    :supervisor => true
    :cleaner(cleaner) => sent_it_or_has_its_visit(state, cleaner, flagged) or any other_id: Text {
      state.photos.row(other_id) is some(other)
        and other.visit_id == flagged.visit_id
        and other.sender() == cleaner
        and other.retake?.flagged_id == id
    }
    :hotel(_) => false
  }
}

pub fn flag(state: State, viewer: Viewer, id: Str) -> Flag {
  claim succeeds
    == (state.photos.row(id) is some(saved)
      and saved.flag is not none
      and is_entitled_to_flag(state, viewer, id, saved))
  claim if succeeds { state.photos.row(id) is some(saved) and saved.flag == result }

  if not viewer.may_see_flags() { fail error.not_found() }
  found = error.found(state.photos.get(id))
  may_see = viewer.may_see_photo(state, found) or viewer.sent_retake_held_by(state, id, found)
  if not may_see { fail error.not_found() }
  error.found(found.flag)
}

// A flag opens the earlier pictures that it lists to whoever may see it, whoever sent them.
pub fn matched_photo(state: State, viewer: Viewer, flagged_id: Str, earlier_id: Str) -> Photo {
  claim succeeds
    == (state.photos.row(flagged_id) is some(flagged)
      and is_entitled_to_flag(state, viewer, flagged_id, flagged)
      and flagged.flag is some(raised)
      and any found in raised.matches { found.photo_id == earlier_id })
  claim if succeeds { state.photos.row(earlier_id) == result }

  is_listed = flag(state, viewer, flagged_id).matches.any(found => found.photo_id == earlier_id)
  if not is_listed { fail error.not_found() }
  state.photo(earlier_id)
}
