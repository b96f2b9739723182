// Compares an upload with the earlier photos, to tell a retake and a possible reuse from a fresh
// picture. The terms in its claims are defined in screening_spec.stet.
import server/attachments
import ./answers
import ./calibration { Calibration, recompression_distance }
import ./distance_index { Radius }
import ./fingerprint { Grid }
import ./matching { closeness, is_closer, Probe }
import ./photo { Flag, Match, Retake }
import ./pose { PosedPrints }
import ./screening_spec {
  are_the_closest, is_closest_of_visit, is_match, is_retake_of, is_true_flag, is_true_match,
  is_true_retake, matching_ids,
}
import ./state { State, Visit }

// `visit` is as it is now. Whoever sent the upload may be a former cleaner, who is retrying a
// photo.
pub data Upload {
  visit_id: Text,
  visit: Visit,
  file: attachments.File,
  media_type: Text,
  grid: Grid,
  poses: PosedPrints,
}

pub fn Upload.probe(self) -> Probe {
  // The claims and the code both call this, so only this claim would notice a slip in it.
  claim (result.visit_id, result.sha256, result.poses) == (@visit_id, @file.sha256, @poses)

  Probe { visit_id: @visit_id, sha256: @file.sha256, poses: @poses }
}

// A covered lens matches every other covered lens, so a flag can't list all of its matches.
const max_listed_matches = 10

pub fn retake_for(state: State, probe: Probe, threshold: Radius) -> Retake? {
  claim match result {
    some(retake) => is_true_retake(state, probe, threshold, retake)
    none => every id: Text { not is_retake_of(state, probe, threshold, id) }
  }

  original_id = try closest_of_visit(state, probe)
  original = state.photo(original_id)
  is_close =
    probe.poses.distance_to(state.print(original_id)) <= max(threshold, recompression_distance)
  if not is_close or original.status() == :rejected { return none }
  if not answers.is_new_file(state, probe.sha256) { return none }

  flagged_id = if original.status() == :accepted { none } else { original.flagged_id(original_id) }
  Retake { original_id, flagged_id }
}

// Ids are in order of time, so a tie goes to the earliest.
fn closest_of_visit(state: State, probe: Probe) -> Text? {
  claim match result {
    some(id) => is_closest_of_visit(state, probe, id)
    none => every id: Text { state.photos.row(id)?.visit_id != probe.visit_id }
  }

  own_photos = state.photos.all_with_key(it => it.visit, probe.visit_id).keys()
  own_photos.min_by(id => (probe.poses.distance_to(state.print(id)), id[..]))
}

pub fn flag_for(state: State, probe: Probe, threshold: Radius, learned: Calibration) -> Flag? {
  claim match result {
    some(flag) => is_true_flag(state, probe, threshold, flag)
    none => every id: Text { not is_match(state, probe, threshold, id) }
  }

  matches = all_matches(state, probe, threshold).sorted_by(closeness)
  if matches.is_empty() { return none }
  spec listed = matches[..min(matches.size, 10)]
  prove every i in 0..matches.size {
    every j in i..matches.size {
      not is_closer(state, probe, matches[j].photo_id, matches[i].photo_id)
    }
  }

  prove are_the_closest(state, probe, threshold, listed)
  Flag {
    threshold,
    typical_distance: learned.typical_distance(),
    matches: matches.first_items(max_listed_matches),
    match_count: matches.size,
  }
}

fn all_matches(state: State, probe: Probe, threshold: Radius) -> List<Match> {
  claim every found in result { is_true_match(state, probe, threshold, found) }
  claim result.all_distinct(found => found.photo_id)
  claim result.size == matching_ids(state, probe, threshold).size
  claim every id: Text {
    if is_match(state, probe, threshold, id) {
      any found in result { found.photo_id == id }
    }
  }

  matches = matching.search(state, probe, threshold, :other_visits_or_rejected)
  spec ids = matching_ids(state, probe, threshold)
  proof pigeonhole(matches, found => found.photo_id, ids)
  proof pigeonhole(ids, id => id, matches.map(found => found.photo_id))
  matches
}
