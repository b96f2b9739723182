// Compares an upload with the earlier photos, to tell a retry, a retake and a possible reuse from a
// fresh picture.
import server/attachments
import ./answers
import ./calibration { Calibration, recompression_distance }
import ./distance_index { Radius }
import ./fingerprint { Fingerprint, Grid }
import ./matching {
  closeness, compare, distance_to, is_closer, is_true_comparison, Probe, resembles,
}
import ./photo { Flag, Match, Photo, Retake }
import ./pose { Pose, PosedPrints, posing_changes_no_distance }
import ./state { State, Visit }

// `visit` is as it is now. Whoever sent the upload may be a former cleaner, who is retrying a
// photo.
pub data Upload {
  visit_id: Text,
  visit: Visit,
  file: attachments.File,
  media_type: Text,
  grid: Grid,
  poses: PosedPrints,
}

pub fn Upload.probe(self) -> Probe {
  // The claims and the code both call this, so only this claim would notice a slip in it.
  claim (result.visit_id, result.sha256, result.poses) == (@visit_id, @file.sha256, @poses)

  Probe { visit_id: @visit_id, sha256: @file.sha256, poses: @poses }
}

// A covered lens matches every other covered lens, so a flag can't list all of its matches.
const max_listed_matches = 10

pub spec fn is_retry(state: State, probe: Probe) -> Bool {
  any id: Text { state.has_answered(probe.visit_id, probe.sha256, id) }
}

spec fn is_retake_of(state: State, probe: Probe, threshold: Int, id: Text) -> Bool {
  state.is_new_file(probe.sha256)
    and is_closest_of_visit(state, probe, id)
    and state.photos.row(id) is some(original)
    and original.status() != :rejected
    and state.index.is_similar(id, probe.poses, max(threshold, 8))
}

// Whether the photo `id` is the closest of its visit's, and the earliest of any that are as close.
spec fn is_closest_of_visit(state: State, probe: Probe, id: Text) -> Bool {
  state.photos.row(id)?.visit_id == probe.visit_id and every other: Text {
    if state.photos.row(other)?.visit_id == probe.visit_id {
      distance_to(state, probe, id) < distance_to(state, probe, other)
        or (distance_to(state, probe, id) == distance_to(state, probe, other) and id <= other)
    }
  }
}

// Whether the upload is that photo's retake, and waits on the same evidence if that's waiting.
spec fn is_true_retake(state: State, probe: Probe, threshold: Int, retake: Retake) -> Bool {
  is_retake_of(state, probe, threshold, retake.original_id)
    and retake.verdict is none
    and state.photos.row(retake.original_id) is some(original)
    and if original.status() == :accepted {
      retake.flagged_id is none
    } else if original.flag is not none {
      retake.flagged_id == retake.original_id
    } else {
      retake.flagged_id == original.retake?.flagged_id
    }
}

// Whether the photo `id` is another visit's or rejected, and is the same file or unusually close.
pub spec fn is_match(state: State, probe: Probe, threshold: Int, id: Text) -> Bool {
  state.photos.row(id) is some(earlier)
    and (earlier.visit_id != probe.visit_id or earlier.status() == :rejected)
    and resembles(state, probe, threshold, id)
}

// Whether the upload's file has never been answered, and it's unlike every earlier photo, whoever
// sent that and whatever became of it. This doesn't call the rules above, so that it notices a
// picture that falls between them.
pub spec fn is_fresh(state: State, probe: Probe, threshold: Int) -> Bool {
  every id: Text {
    if state.photos.row(id) is some(earlier) {
      not state.has_answered(earlier.visit_id, probe.sha256, id)
        and not state.index.is_similar(id, probe.poses, threshold)
    }
  }
}

// Whether the photo `id`, which is new in `after`, is no retry, and is an unflagged retake if it
// should be. Any other has a true flag or is fresh.
pub spec fn was_screened(before: State, after: State, id: Text) -> Bool {
  Photo { visit_id, visit, file, flag, retake, .. } = after.photos.row(id) else return false
  grid = after.grids.row(id) else return false
  probe = Probe { visit_id, sha256: file.sha256, poses: PosedPrints(grid) }
  threshold = before.calibration(visit.type_key()).threshold()

  if after.index.prints.row(id) != probe.poses.in_pose(:as_sent) { return false }
  if is_retry(before, probe) { return false }
  if retake is some(marked) {
    return flag is none and is_true_retake(before, probe, threshold, marked)
  }

  every earlier: Text { not is_retake_of(before, probe, threshold, earlier) } and match flag {
    some(raised) => is_true_flag(before, probe, threshold, raised)
    none => is_fresh(before, probe, threshold)
  }
}

// Whether the flag tells the truth about the upload, and leaves out nothing that it should show.
pub spec fn is_true_flag(state: State, probe: Probe, threshold: Int, flag: Flag) -> Bool {
  flag.threshold == threshold
    and flag.match_count == matching_ids(state, probe, threshold).size
    and flag.matches.size == min(flag.match_count, 10)
    and flag.matches.all_distinct(found => found.photo_id)
    and every found in flag.matches { is_true_match(state, probe, threshold, found) }
    and are_the_closest(state, probe, threshold, flag.matches)
}

spec fn matching_ids(state: State, probe: Probe, threshold: Int) -> [Text] {
  state.photos.contents().keys().filter(id => is_match(state, probe, threshold, id))
}

spec fn is_true_match(state: State, probe: Probe, threshold: Int, found: Match) -> Bool {
  is_match(state, probe, threshold, found.photo_id) and is_true_comparison(state, probe, found)
}

// Whether these are in order, and every match that's left out is at least as far as all of them.
spec fn are_the_closest(state: State, probe: Probe, threshold: Int, listed: [Match]) -> Bool {
  every later in 1..listed.size {
    not is_closer(state, probe, listed[later].photo_id, listed[later - 1].photo_id)
  }
    and every id: Text {
      if is_match(state, probe, threshold, id)
          and not any found in listed { found.photo_id == id } {
        every found in listed { not is_closer(state, probe, id, found.photo_id) }
      }
    }
}

// However an upload's grid is posed, each photo is as far from it, and is as much its match or its
// original.
pub proof fn posing_changes_no_finding(
  state: State,
  probe: Probe,
  posed: Probe,
  grid: Grid,
  pose: Pose,
  threshold: Radius,
  id: Text,
) {
  require probe.poses == PosedPrints(grid), posed.poses == PosedPrints(pose.applied_to(grid))
  require posed.visit_id == probe.visit_id, posed.sha256 == probe.sha256

  claim distance_to(state, posed, id) == distance_to(state, probe, id)
  claim is_match(state, posed, threshold, id) == is_match(state, probe, threshold, id)
  claim is_retake_of(state, posed, threshold, id) == is_retake_of(state, probe, threshold, id)

  prove every print: Fingerprint {
    posed.poses.distance_to(print) == probe.poses.distance_to(print)
  } by {
    posing_changes_no_distance(grid, pose, print)
  }
}

pub fn retake_for(state: State, probe: Probe, threshold: Radius) -> Retake? {
  claim match result {
    some(retake) => is_true_retake(state, probe, threshold, retake)
    none => every id: Text { not is_retake_of(state, probe, threshold, id) }
  }

  original_id = try closest_of_visit(state, probe)
  original = state.photo(original_id)
  is_close =
    probe.poses.distance_to(state.print(original_id)) <= max(threshold, recompression_distance)
  if not is_close or original.status() == :rejected { return none }
  if not answers.is_new_file(state, probe.sha256) { return none }

  flagged_id = if original.status() == :accepted { none } else { original.flagged_id(original_id) }
  Retake { original_id, flagged_id }
}

// Ids are in order of time, so a tie goes to the earliest.
fn closest_of_visit(state: State, probe: Probe) -> Text? {
  claim match result {
    some(id) => is_closest_of_visit(state, probe, id)
    none => every id: Text { state.photos.row(id)?.visit_id != probe.visit_id }
  }

  own_photos = state.photos.all_with_key(it => it.visit, probe.visit_id).keys()
  own_photos.min_by(id => (probe.poses.distance_to(state.print(id)), id[..]))
}

pub fn flag_for(state: State, probe: Probe, threshold: Radius, learned: Calibration) -> Flag? {
  claim match result {
    some(flag) => is_true_flag(state, probe, threshold, flag)
    none => every id: Text { not is_match(state, probe, threshold, id) }
  }

  matches = all_matches(state, probe, threshold).sorted_by(closeness)
  if matches.is_empty() { return none }
  spec listed = matches[..min(matches.size, 10)]
  prove every i in 0..matches.size {
    every j in i..matches.size {
      not is_closer(state, probe, matches[j].photo_id, matches[i].photo_id)
    }
  }

  prove are_the_closest(state, probe, threshold, listed)
  Flag {
    threshold,
    typical_distance: learned.typical_distance(),
    matches: matches.first_items(max_listed_matches),
    match_count: matches.size,
  }
}

fn all_matches(state: State, probe: Probe, threshold: Radius) -> List<Match> {
  claim every found in result { is_true_match(state, probe, threshold, found) }
  claim result.all_distinct(found => found.photo_id)
  claim result.size == matching_ids(state, probe, threshold).size
  claim every id: Text {
    if is_match(state, probe, threshold, id) {
      any found in result { found.photo_id == id }
    }
  }

  matches = matching.search(state, probe, threshold, :other_visits_or_rejected)
  spec ids = matching_ids(state, probe, threshold)
  proof pigeonhole(matches, found => found.photo_id, ids)
  proof pigeonhole(ids, id => id, matches.map(found => found.photo_id))
  matches
}
