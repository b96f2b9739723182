// What a reply says about a photo.
import codec
import format
import json { Json }
import time { Date }
import ./access { Viewer }
import ./fingerprint { Fingerprint }
import ./photo { Flag, Match, Photo, Status, Verdict }
import ./state { State }

pub data PhotoView is Json {
  id: Text,
  status: Status,
  serial: Int?,
  visit: Text,
  hotel: Text,
  room: Text,
  day: Date,
  uploaded_at: Moment,
  media_type: Text,
  size: Int,
  sha256: Text,
  picture: Text,
  sender: Text?,
  evidence: Text? = none,
  retake_of: Text? = none,
  verdict: Verdict? = none,  // a retake's own, since its evidence shows another photo's
}

// Supervisors are shown who sent a photo, and nobody else is.
spec fn is_right_sender(viewer: Viewer, photo: Photo?, shown: Text?) -> Bool {
  photo is some(sent) and if viewer == :supervisor { shown == sent.sender() } else { shown is none }
}

pub fn photo_view(viewer: Viewer, id: Str, photo: Photo) -> PhotoView {
  claim is_right_sender(viewer, photo, result.sender)

  view = PhotoView {
    id,
    status: photo.status(),
    serial: photo.serial,
    visit: photo.visit_id,
    hotel: photo.visit.hotel,
    room: photo.visit.room,
    day: photo.visit.day,
    uploaded_at: photo.uploaded_at,
    media_type: photo.media_type,
    size: photo.file.blob.size,
    sha256: photo.file.sha256,
    picture: "/photos/{id}/picture",
    sender: viewer.visible_sender(photo),
  }

  if not viewer.may_see_flags() { return view }
  PhotoView {
    ..view,
    evidence: photo.flagged_id(id).map(flagged_id => "/photos/{flagged_id}/evidence"),
    retake_of: photo.retake?.original_id,
    verdict: photo.retake?.verdict,
  }
}

// Whether the viewer may be shown this item in a list.
pub spec fn is_fit_to_list(state: State, viewer: Viewer, item: PhotoView) -> Bool {
  state.photos.row(item.id) is some(photo)
    and is_right_sender(viewer, photo, item.sender)
    and match viewer {
      :supervisor => true
      :cleaner(cleaner) => access.sent_it_or_has_its_visit(state, cleaner, photo)
      :hotel(own) => photo.visit.hotel == own
        and photo.status() == :accepted
        and item.evidence is none
        and item.retake_of is none
        and item.verdict is none
    }
}

pub fn view_if_seen(state: State, viewer: Viewer, id: Str, photo: Photo) -> PhotoView? {
  if viewer.may_see_photo(state, photo) { photo_view(viewer, id, photo) } else { none }
}

// This has the grids and the fingerprints, so that a cleaner can check each distance.
pub data EvidenceView is Json {
  photo: Text,
  sender: Text?,
  status: Status,
  verdict: Verdict?,
  threshold: Int,
  typical_distance: Int?,
  match_count: Int,
  matches: List<MatchView>,
  fingerprint: Text,
  grid: Text,
}

pub data MatchView {
  photo: Text,
  sender: Text?,
  distance: Int,
  mirrored: Bool,
  turned: Int,
  posed_fingerprint: Text,  // the flagged or traced grid's, once it's mirrored and turned that way
  same_file: Bool,
  as_retry: Bool,  // That file was sent as a retry of this picture, so it wasn't kept.
  hotel: Text,
  room: Text,
  day: Date,
  uploaded_at: Moment,
  picture: Text,
  fingerprint: Text,
  grid: Text,
}

// A picture that a trace found. Evidence can't have these fields, since it never changes and isn't
// only for supervisors.
pub data SimilarView is Json { found: format.Flat<MatchView>, visit: Text, status: Status }

pub fn evidence_view(state: State, viewer: Viewer, id: Str, flag: Flag) -> EvidenceView {
  // It shows the saved flag, with every listed match in its place.
  claim result.threshold == flag.threshold
    and result.match_count == flag.match_count
    and result.verdict == flag.verdict
    and result.matches.size == flag.matches.size
  claim every at, found in flag.matches {
    result.matches[at].photo == found.photo_id
      and result.matches[at].distance == found.distance
      and result.matches[at].mirrored == found.pose.is_mirrored
      and result.matches[at].turned == found.pose.degrees
      and result.matches[at].same_file == found.is_same_file
  }

  claim is_right_sender(viewer, state.photos.row(id), result.sender)
  claim every shown in result.matches {
    is_right_sender(viewer, state.photos.row(shown.photo), shown.sender)
  }

  flagged = state.photo(id)
  EvidenceView {
    photo: id,
    sender: viewer.visible_sender(flagged),
    status: flagged.status(),
    verdict: flag.verdict,
    threshold: flag.threshold,
    typical_distance: flag.typical_distance,
    match_count: flag.match_count,
    matches: flag.matches.map(
      found => match_view(state, viewer, id, found, "/photos/{id}/evidence/{found.photo_id}")
    ),
    fingerprint: state.print(id).hex(),
    grid: codec.hex(state.grid(id)),
  }
}

pub fn similar_view(state: State, traced_id: Str, found: Match) -> SimilarView {
  other = state.photo(found.photo_id)
  view = match_view(state, :supervisor, traced_id, found, "/photos/{found.photo_id}/picture")
  SimilarView { found: format.Flat(view), visit: other.visit_id, status: other.status() }
}

fn match_view(
  state: State,
  viewer: Viewer,
  posed_id: Str,
  found: Match,
  picture: Str,
) -> MatchView {
  other = state.photo(found.photo_id)
  MatchView {
    photo: found.photo_id,
    sender: viewer.visible_sender(other),
    distance: found.distance,
    mirrored: found.pose.is_mirrored,
    turned: found.pose.degrees,
    posed_fingerprint: Fingerprint(found.pose.applied_to(state.grid(posed_id))).hex(),
    same_file: found.is_same_file,
    as_retry: found.is_same_file and other.file.sha256 != state.photo(posed_id).file.sha256,
    hotel: other.visit.hotel,
    room: other.visit.room,
    day: other.visit.day,
    uploaded_at: other.uploaded_at,
    picture,
    fingerprint: state.print(found.photo_id).hex(),
    grid: codec.hex(state.grid(found.photo_id)),
  }
}
