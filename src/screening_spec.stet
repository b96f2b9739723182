// What screening has to find, for the claims in screening.stet, intake.stet and the store's rules.
// None of this runs. It's kept apart from that code, so that one slip can't change both.
import ./distance_index { Radius }
import ./fingerprint { Fingerprint, Grid }
import ./matching { distance_to, is_closer, is_true_comparison, Probe, resembles }
import ./photo { Flag, Match, Photo, Retake }
import ./pose { Pose, PosedPrints, posing_changes_no_distance }
import ./state { State }

// Whether the photo `id`, which is new in `after`, is no retry, and is an unflagged retake if it
// should be. Any other has a true flag or is fresh.
pub spec fn was_screened(before: State, after: State, id: Text) -> Bool {
  Photo { visit_id, visit, file, flag, retake, .. } = after.photos.row(id) else return false
  grid = after.grids.row(id) else return false
  probe = Probe { visit_id, sha256: file.sha256, poses: PosedPrints(grid) }
  threshold = before.calibration(visit.type_key()).threshold()

  if after.index.prints.row(id) != probe.poses.in_pose(:as_sent) { return false }
  if is_retry(before, probe) { return false }
  if retake is some(marked) {
    return flag is none and is_true_retake(before, probe, threshold, marked)
  }

  every earlier: Text { not is_retake_of(before, probe, threshold, earlier) } and match flag {
    some(raised) => is_true_flag(before, probe, threshold, raised)
    none => is_fresh(before, probe, threshold)
  }
}

pub spec fn is_retry(state: State, probe: Probe) -> Bool {
  any id: Text { state.has_answered(probe.visit_id, probe.sha256, id) }
}

pub spec fn is_retake_of(state: State, probe: Probe, threshold: Int, id: Text) -> Bool {
  state.is_new_file(probe.sha256)
    and is_closest_of_visit(state, probe, id)
    and state.photos.row(id) is some(original)
    and original.status() != :rejected
    and state.index.is_similar(id, probe.poses, max(threshold, 8))
}

// Whether the photo `id` is the closest of its visit's, and the earliest of any that are as close.
pub spec fn is_closest_of_visit(state: State, probe: Probe, id: Text) -> Bool {
  state.photos.row(id)?.visit_id == probe.visit_id and every other: Text {
    if state.photos.row(other)?.visit_id == probe.visit_id {
      distance_to(state, probe, id) < distance_to(state, probe, other)
        or (distance_to(state, probe, id) == distance_to(state, probe, other) and id <= other)
    }
  }
}

// Whether the upload is that photo's retake, and waits on the same evidence if that's waiting.
pub spec fn is_true_retake(state: State, probe: Probe, threshold: Int, retake: Retake) -> Bool {
  is_retake_of(state, probe, threshold, retake.original_id)
    and retake.verdict is none
    and state.photos.row(retake.original_id) is some(original)
    and if original.status() == :accepted {
      retake.flagged_id is none
    } else if original.flag is not none {
      retake.flagged_id == retake.original_id
    } else {
      retake.flagged_id == original.retake?.flagged_id
    }
}

// Whether the photo `id` is another visit's or rejected, and is the same file or unusually close.
pub spec fn is_match(state: State, probe: Probe, threshold: Int, id: Text) -> Bool {
  state.photos.row(id) is some(earlier)
    and (earlier.visit_id != probe.visit_id or earlier.status() == :rejected)
    and resembles(state, probe, threshold, id)
}

// Whether the upload's file has never been answered, and it's unlike every earlier photo, whoever
// sent that and whatever became of it. This doesn't call the rules above, so that it notices a
// picture that falls between them.
pub spec fn is_fresh(state: State, probe: Probe, threshold: Int) -> Bool {
  every id: Text {
    if state.photos.row(id) is some(earlier) {
      not state.has_answered(earlier.visit_id, probe.sha256, id)
        and not state.index.is_similar(id, probe.poses, threshold)
    }
  }
}

// Whether the flag tells the truth about the upload, and leaves out nothing that it should show.
pub spec fn is_true_flag(state: State, probe: Probe, threshold: Int, flag: Flag) -> Bool {
  flag.threshold == threshold
    and flag.match_count == matching_ids(state, probe, threshold).size
    and flag.matches.size == min(flag.match_count, 10)
    and flag.matches.all_distinct(found => found.photo_id)
    and every found in flag.matches { is_true_match(state, probe, threshold, found) }
    and are_the_closest(state, probe, threshold, flag.matches)
}

pub spec fn matching_ids(state: State, probe: Probe, threshold: Int) -> [Text] {
  state.photos.contents().keys().filter(id => is_match(state, probe, threshold, id))
}

pub spec fn is_true_match(state: State, probe: Probe, threshold: Int, found: Match) -> Bool {
  is_match(state, probe, threshold, found.photo_id) and is_true_comparison(state, probe, found)
}

// Whether these are in order, and every match that's left out is at least as far as all of them.
pub spec fn are_the_closest(state: State, probe: Probe, threshold: Int, listed: [Match]) -> Bool {
  every later in 1..listed.size {
    not is_closer(state, probe, listed[later].photo_id, listed[later - 1].photo_id)
  }
    and every id: Text {
      if is_match(state, probe, threshold, id)
          and not any found in listed { found.photo_id == id } {
        every found in listed { not is_closer(state, probe, id, found.photo_id) }
      }
    }
}

// However an upload's grid is posed, each photo is as far from it, and is as much its match or its
// original.
pub proof fn posing_changes_no_finding(
  state: State,
  probe: Probe,
  posed: Probe,
  grid: Grid,
  pose: Pose,
  threshold: Radius,
  id: Text,
) {
  require probe.poses == PosedPrints(grid), posed.poses == PosedPrints(pose.applied_to(grid))
  require posed.visit_id == probe.visit_id, posed.sha256 == probe.sha256

  claim distance_to(state, posed, id) == distance_to(state, probe, id)
  claim is_match(state, posed, threshold, id) == is_match(state, probe, threshold, id)
  claim is_retake_of(state, posed, threshold, id) == is_retake_of(state, probe, threshold, id)

  prove every print: Fingerprint {
    posed.poses.distance_to(print) == probe.poses.distance_to(print)
  } by {
    posing_changes_no_distance(grid, pose, print)
  }
}
