// Proves that looking up a photo tells a hotel nothing about any picture but its own accepted ones,
// nor about a flag or a retake. Nothing calls this code.
import error
import server/attachments
import ./access { Viewer }
import ./photo { Photo }
import ./photo_views { photo_view, PhotoView }
import ./state { State, supervisor_role }

// Each route that takes a photo's id. Add a case for each new one.
pub type Lookup =
  | details(Text)
  | picture(Text)
  | evidence(Text)
  | matched_picture(Text, Text)
  | similar(Text)

type Answer =
  | details(PhotoView)
  | picture(attachments.File)
  | evidence
  | similar
  | refused(error.Error)

fn answer(state: State, viewer: Viewer, lookup: Lookup) -> Answer {
  match lookup {
    :details(id) => :details(photo_view(viewer, id, access.photo(state, viewer, id)))
    :picture(id) => :picture(access.photo(state, viewer, id).file)
    :evidence(id) => {
      _ = access.flag(state, viewer, id)
      :evidence
    }
    :matched_picture(id, earlier) => :picture(access.matched_photo(state, viewer, id, earlier).file)
    :similar(id) => {
      _ = access.photo_to_trace(state, if viewer == :supervisor { supervisor_role } else { 0 }, id)
      :similar
    }
  }
}

fn answer_or_refusal(state: State, hotel: Str, lookup: Lookup) -> Answer {
  answer(state, :hotel(hotel), lookup) catch refusal { :refused(refusal) }
}

// All that a hotel may know of a photo. This doesn't call access.stet, or a mistake there would
// change the rule along with the code.
spec fn known_to(hotel: Text, row: Photo?) -> Photo? {
  photo = try row
  is_accepted = (photo.flag is none and photo.retake?.flagged_id is none)
    or photo.flag?.verdict?.finding == :separate
    or photo.retake?.verdict?.finding == :separate
  if photo.visit.hotel != hotel or not is_accepted { return none }
  Photo { ..photo, flag: none, retake: none }
}

// Adding, changing or removing a photo makes no difference to any answer or refusal, unless it
// changes what the hotel may know.
pub fn hidden_change_alters_no_lookup(
  edit state: State,
  hotel: Text,
  lookup: Lookup,
  id: Text,
  other: Photo?,
) -> ProofOnly<Bool> fails nothing {
  claim result

  spec is_hidden = identical(known_to(hotel, state.photos.row(id)), known_to(hotel, other))
  before = answer_or_refusal(state, hotel, lookup)
  if other is some(photo) { state.photos.put(id, photo) } else { state.photos.remove(id) }
  after = answer_or_refusal(state, hotel, lookup)
  proof_only(not is_hidden or identical(before, after))
}
