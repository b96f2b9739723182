// Finds the saved photos that look like a picture, and measures how close each is. Screening and
// tracing both search this way.
import ./answers
import ./distance_index { Radius }
import ./photo { Match, Photo }
import ./pose { PosedPrints }
import ./state { State }

// The picture that's searched for, which is an upload or a photo that's being traced.
pub data Probe { visit_id: Text, sha256: Text, poses: PosedPrints }

// Which photos a search may find. A visit's own shots are expected to look alike, so a trace leaves
// them all out. Screening keeps the rejected ones, or they could be altered and sent again.
pub type Scope = other_visits | other_visits_or_rejected

fn Scope.has(self, probe: Probe, photo: Photo) -> Bool {
  photo.visit_id != probe.visit_id
    or (self == :other_visits_or_rejected and photo.status() == :rejected)
}

// Returns the photos in the scope that are the same file, or within the radius, in no order.
pub fn search(state: State, probe: Probe, radius: Radius, scope: Scope) -> List<Match> {
  claim every found in result {
    is_sought(state, probe, radius, scope, found.photo_id)
      and is_true_comparison(state, probe, found)
  }

  claim result.all_distinct(found => found.photo_id)
  claim every id: Text {
    if is_sought(state, probe, radius, scope, id) {
      any found in result { found.photo_id == id }
    }
  }

  // The grid is the sender's word, so a file that's been seen before counts whatever its grid is.
  var candidates = state.index.similar(probe.poses, radius)
  candidates.add_all(answers.for_any_visit(state, probe.sha256))

  var matches = List<Match>()
  for id in candidates {
    invariant every found in matches {
      is_sought(state, probe, radius, scope, found.photo_id)
        and is_true_comparison(state, probe, found)
    }

    invariant every found in matches { not _rest.has(found.photo_id) }
    invariant matches.all_distinct(found => found.photo_id)
    invariant every other: Text {
      if is_sought(state, probe, radius, scope, other) and not _rest.has(other) {
        any found in matches { found.photo_id == other }
      }
    }

    if scope.has(probe, state.photo(id)) { matches.push(compare(state, probe, id)) }
  }

  matches
}

pub fn compare(state: State, probe: Probe, id: Str) -> Match {
  claim result.photo_id == id and is_true_comparison(state, probe, result)

  print = state.print(id)
  Match {
    photo_id: id,
    distance: probe.poses.distance_to(print),
    pose: probe.poses.closest_pose(print),
    is_same_file: answers.is_same_file(state, probe.sha256, id),
  }
}

// Ids are in order of time, so the likely original comes first in a tie.
pub fn closeness(found: Match) -> (Bool, Int, Str) {
  (not found.is_same_file, found.distance, found.photo_id)
}

// The rest are the terms that claims use.

spec fn is_sought(state: State, probe: Probe, radius: Int, scope: Scope, id: Text) -> Bool {
  state.photos.row(id) is some(photo)
    and scope.has(probe, photo)
    and resembles(state, probe, radius, id)
}

pub spec fn resembles(state: State, probe: Probe, radius: Int, id: Text) -> Bool {
  state.is_same_file(probe.sha256, id) or state.index.is_similar(id, probe.poses, radius)
}

// Whether the match gives its photo's true distance and pose, and says if it's the same file.
pub spec fn is_true_comparison(state: State, probe: Probe, found: Match) -> Bool {
  found.is_same_file == state.is_same_file(probe.sha256, found.photo_id)
    and found.distance == distance_to(state, probe, found.photo_id)
    and state.index.prints.row(found.photo_id) is some(print)
    and found.pose == probe.poses.closest_pose(print)
}

pub spec fn is_closer(state: State, probe: Probe, id: Text, other: Text) -> Bool {
  if state.is_same_file(probe.sha256, id) != state.is_same_file(probe.sha256, other) {
    return state.is_same_file(probe.sha256, id)
  }

  distance_to(state, probe, id) < distance_to(state, probe, other)
}

pub spec fn distance_to(state: State, probe: Probe, id: Text) -> Int {
  if state.index.prints.row(id) is some(print) { probe.poses.distance_to(print) } else { -1 }
}
