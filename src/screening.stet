// Compares an upload with the earlier photos, to tell a retry, a retake and a possible reuse from a
// fresh picture.
import server/attachments
import ./calibration { recompression_distance }
import ./distance_index { Radius }
import ./fingerprint { Fingerprint, Grid }
import ./photo { Flag, Match, Photo, Retake }
import ./pose { Pose, PosedPrints, posing_changes_no_distance }
import ./state { State, Visit }

pub data Upload {
  visit_id: Text,
  visit: Visit,
  file: attachments.File,
  media_type: Text,
  grid: Grid,
  poses: PosedPrints,
}

// A covered lens matches every other covered lens, so a flag can't list all of its matches.
const max_listed_matches = 10

pub spec fn is_retry(state: State, upload: Upload) -> Bool {
  any id: Text { state.has_answered(upload.visit_id, upload.file.sha256, id) }
}

// Whether no visit has been sent the upload's file.
pub spec fn is_new_file(state: State, upload: Upload) -> Bool {
  every id: Text { not is_same_file(state, upload, id) }
}

spec fn is_retake_of(state: State, upload: Upload, threshold: Int, id: Text) -> Bool {
  is_new_file(state, upload)
    and is_closest_of_visit(state, upload, id)
    and state.photos.row(id) is some(original)
    and original.status() != :rejected
    and state.index.is_similar(id, upload.poses, max(threshold, 8))
}

// Whether the photo `id` is the closest of its visit's, and the earliest of any that are as close.
spec fn is_closest_of_visit(state: State, upload: Upload, id: Text) -> Bool {
  state.photos.row(id)?.visit_id == upload.visit_id and every other: Text {
    if state.photos.row(other)?.visit_id == upload.visit_id {
      distance_to(state, upload, id) < distance_to(state, upload, other)
        or (distance_to(state, upload, id) == distance_to(state, upload, other) and id <= other)
    }
  }
}

// Whether the upload is that photo's retake, and waits on the same evidence if that's waiting.
spec fn is_true_retake(state: State, upload: Upload, threshold: Int, retake: Retake) -> Bool {
  is_retake_of(state, upload, threshold, retake.original_id)
    and retake.verdict is none
    and state.photos.row(retake.original_id) is some(original)
    and if original.status() == :accepted {
      retake.flagged_id is none
    } else if original.flag is not none {
      retake.flagged_id == retake.original_id
    } else {
      retake.flagged_id == original.retake?.flagged_id
    }
}

// Whether the photo `id` is another visit's or rejected, and is the same file or unusually close.
pub spec fn is_match(state: State, upload: Upload, threshold: Int, id: Text) -> Bool {
  state.photos.row(id) is some(earlier)
    and (earlier.visit_id != upload.visit_id or earlier.status() == :rejected)
    and (is_same_file(state, upload, id) or state.index.is_similar(id, upload.poses, threshold))
}

// Whether the upload's file has never been answered, and it's unlike every earlier photo, whoever
// sent that and whatever became of it. This doesn't call the rules above, so that it notices a
// picture that falls between them.
pub spec fn is_fresh(state: State, upload: Upload, threshold: Int) -> Bool {
  every id: Text {
    if state.photos.row(id) is some(earlier) {
      not state.has_answered(earlier.visit_id, upload.file.sha256, id)
        and not state.index.is_similar(id, upload.poses, threshold)
    }
  }
}

// Whether the photo `id`, which is new in `after`, is no retry, and is an unflagged retake if it
// should be. Any other has a true flag or is fresh.
pub spec fn was_screened(before: State, after: State, id: Text) -> Bool {
  Photo { visit_id, visit, file, media_type, flag, retake, .. } =
    after.photos.row(id) else return false
  grid = after.grids.row(id) else return false
  upload = Upload { visit_id, visit, file, media_type, grid, poses: PosedPrints(grid) }
  threshold = before.calibration(visit).threshold()

  if after.index.prints.row(id) != upload.poses.in_pose(:as_sent) { return false }
  if is_retry(before, upload) { return false }
  if retake is some(marked) {
    return flag is none and is_true_retake(before, upload, threshold, marked)
  }

  every earlier: Text { not is_retake_of(before, upload, threshold, earlier) } and match flag {
    some(raised) => is_true_flag(before, upload, threshold, raised)
    none => is_fresh(before, upload, threshold)
  }
}

// Whether the flag tells the truth about the upload, and leaves out nothing that it should show.
pub spec fn is_true_flag(state: State, upload: Upload, threshold: Int, flag: Flag) -> Bool {
  flag.threshold == threshold
    and flag.match_count == matching_ids(state, upload, threshold).size
    and flag.matches.size == min(flag.match_count, 10)
    and flag.matches.all_distinct(found => found.photo_id)
    and every found in flag.matches { is_true_match(state, upload, threshold, found) }
    and are_the_closest(state, upload, threshold, flag.matches)
}

spec fn matching_ids(state: State, upload: Upload, threshold: Int) -> [Text] {
  state.photos.contents().keys().filter(id => is_match(state, upload, threshold, id))
}

pub spec fn is_true_match(state: State, upload: Upload, threshold: Int, found: Match) -> Bool {
  is_match(state, upload, threshold, found.photo_id)
    and found.is_same_file == is_same_file(state, upload, found.photo_id)
    and found.distance == distance_to(state, upload, found.photo_id)
    and state.index.prints.row(found.photo_id) is some(print)
    and found.pose == upload.poses.closest_pose(print)
}

// Whether these are in order, and every match that's left out is at least as far as all of them.
spec fn are_the_closest(state: State, upload: Upload, threshold: Int, listed: [Match]) -> Bool {
  every later in 1..listed.size {
    not is_closer(state, upload, listed[later].photo_id, listed[later - 1].photo_id)
  }
    and every id: Text {
      if is_match(state, upload, threshold, id)
          and not any found in listed { found.photo_id == id } {
        every found in listed { not is_closer(state, upload, id, found.photo_id) }
      }
    }
}

pub spec fn is_closer(state: State, upload: Upload, id: Text, other: Text) -> Bool {
  if is_same_file(state, upload, id) != is_same_file(state, upload, other) {
    return is_same_file(state, upload, id)
  }

  distance_to(state, upload, id) < distance_to(state, upload, other)
}

// Whether the upload's file is the photo `id`, or was answered as its look-alike.
pub spec fn is_same_file(state: State, upload: Upload, id: Text) -> Bool {
  state.photos.row(id) is some(earlier)
    and state.has_answered(earlier.visit_id, upload.file.sha256, id)
}

spec fn distance_to(state: State, upload: Upload, id: Text) -> Int {
  if state.index.prints.row(id) is some(print) { upload.poses.distance_to(print) } else { -1 }
}

// However an upload's grid is posed, each photo is as far from it, and is as much its match or its
// original.
pub proof fn posing_changes_no_finding(
  state: State,
  upload: Upload,
  posed: Upload,
  pose: Pose,
  threshold: Radius,
  id: Text,
) {
  require upload.poses == PosedPrints(upload.grid), posed.poses == PosedPrints(posed.grid)
  require posed.grid == pose.applied_to(upload.grid)
  require posed.visit_id == upload.visit_id, posed.file.sha256 == upload.file.sha256

  claim distance_to(state, posed, id) == distance_to(state, upload, id)
  claim is_match(state, posed, threshold, id) == is_match(state, upload, threshold, id)
  claim is_retake_of(state, posed, threshold, id) == is_retake_of(state, upload, threshold, id)

  prove every print: Fingerprint {
    posed.poses.distance_to(print) == upload.poses.distance_to(print)
  } by {
    posing_changes_no_distance(upload.grid, pose, print)
  }
}

// Returns the photo that was the answer when this file was sent for this visit before. That mustn't
// depend on a threshold or a status, since those change.
pub fn earlier_answer(state: State, upload: Upload) -> Text? {
  claim match result {
    some(id) => state.has_answered(upload.visit_id, upload.file.sha256, id)
    none => every id: Text {
      not state.has_answered(upload.visit_id, upload.file.sha256, id)
    }
  }

  remembered = state.look_alikes.get((upload.visit_id, upload.file.sha256))
  own_photos = state.photos.all_with_key(it => it.visit, upload.visit_id).keys()
  own_photos.first_where(
    id => remembered == id or state.photo(id).file.sha256 == upload.file.sha256
  )
}

pub fn retake_for(state: State, upload: Upload, threshold: Radius) -> Retake? {
  claim match result {
    some(retake) => is_true_retake(state, upload, threshold, retake)
    none => every id: Text { not is_retake_of(state, upload, threshold, id) }
  }

  original_id = try closest_of_visit(state, upload)
  original = state.photo(original_id)
  is_close =
    upload.poses.distance_to(state.print(original_id)) <= max(threshold, recompression_distance)
  if not is_close or original.status() == :rejected { return none }
  if not is_unsent(state, upload) { return none }

  flagged_id = if original.status() == :accepted { none } else { original.flagged_id(original_id) }
  Retake { original_id, flagged_id }
}

fn is_unsent(state: State, upload: Upload) -> Bool {
  claim result == is_new_file(state, upload)

  answers_to_file(state, upload).is_empty()
}

// Ids are in order of time, so a tie goes to the earliest.
fn closest_of_visit(state: State, upload: Upload) -> Text? {
  claim match result {
    some(id) => is_closest_of_visit(state, upload, id)
    none => every id: Text { state.photos.row(id)?.visit_id != upload.visit_id }
  }

  own_photos = state.photos.all_with_key(it => it.visit, upload.visit_id).keys()
  own_photos.min_by(id => (upload.poses.distance_to(state.print(id)), id[..]))
}

pub fn flag_for(state: State, upload: Upload, threshold: Radius) -> Flag? {
  claim match result {
    some(flag) => is_true_flag(state, upload, threshold, flag)
    none => every id: Text { not is_match(state, upload, threshold, id) }
  }

  matches = all_matches(state, upload, threshold).sorted_by(closeness)
  if matches.is_empty() { return none }
  spec listed = matches[..min(matches.size, 10)]
  prove every i in 0..matches.size {
    every j in i..matches.size {
      not is_closer(state, upload, matches[j].photo_id, matches[i].photo_id)
    }
  }

  prove are_the_closest(state, upload, threshold, listed)
  Flag {
    threshold,
    typical_distance: state.calibration(upload.visit).typical_distance(),
    matches: matches.first_items(max_listed_matches),
    match_count: matches.size,
  }
}

pub fn all_matches(state: State, upload: Upload, threshold: Radius) -> List<Match> {
  claim every found in result { is_true_match(state, upload, threshold, found) }
  claim result.all_distinct(found => found.photo_id)
  claim result.size == matching_ids(state, upload, threshold).size
  claim every id: Text {
    if is_match(state, upload, threshold, id) {
      any found in result { found.photo_id == id }
    }
  }

  // The grid is the sender's word, so a file that's been seen before counts whatever its grid is.
  var candidates = state.index.similar(upload.poses, threshold)
  candidates.add_all(answers_to_file(state, upload))

  var matches = List<Match>()
  for id in candidates {
    invariant every found in matches { is_true_match(state, upload, threshold, found) }
    invariant every found in matches { not _rest.has(found.photo_id) }
    invariant matches.all_distinct(found => found.photo_id)
    invariant every other: Text {
      if is_match(state, upload, threshold, other) and not _rest.has(other) {
        any found in matches { found.photo_id == other }
      }
    }

    earlier = state.photo(id)
    if earlier.visit_id != upload.visit_id or earlier.status() == :rejected {
      matches.push(compare(state, upload, id))
    }
  }

  spec ids = matching_ids(state, upload, threshold)
  proof pigeonhole(matches, found => found.photo_id, ids)
  proof pigeonhole(ids, id => id, matches.map(found => found.photo_id))
  matches
}

// Returns the photos that the upload's file has been answered with, for any visit.
fn answers_to_file(state: State, upload: Upload) -> Set<Text> {
  claim every id: Text { result.has(id) == is_same_file(state, upload, id) }

  sha256 = upload.file.sha256
  var ids = Set.of(state.photos.all_with_key(it => it.sha256, sha256).keys())
  for row in state.look_alikes.all_with_key(it => it.sha256, sha256) {
    invariant every id: Text {
      if ids.has(id) { is_same_file(state, upload, id) }
    }

    invariant every id: Text {
      if is_same_file(state, upload, id) and state.photos.row(id) is some(earlier) {
        ids.has(id) or _rest.rows_left().get((earlier.visit_id, sha256)) == id
      }
    }

    ((visit_id, _), id) = (row.key(), row.value())
    if state.photo(id).visit_id != visit_id { panic("a look-alike stands for its visit's photo") }
    ids.add(id)
  }

  ids
}

pub fn compare(state: State, upload: Upload, id: Str) -> Match {
  (earlier, print, sha256) = (state.photo(id), state.print(id), upload.file.sha256)
  Match {
    photo_id: id,
    distance: upload.poses.distance_to(print),
    pose: upload.poses.closest_pose(print),
    is_same_file: earlier.file.sha256 == sha256
      or state.look_alikes.get((earlier.visit_id, sha256)) == id,
  }
}

// Ids are in order of time, so the likely original comes first in a tie.
pub fn closeness(found: Match) -> (Bool, Int, Str) {
  (not found.is_same_file, found.distance, found.photo_id)
}
