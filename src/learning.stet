// Teaches each room type's calibration from its photos and their verdicts.
import ./calibration { JudgedPair }
import ./photo { Finding, Flag }
import ./pose { PosedPrints }
import ./state { State }

// The index only reaches 31 bits, and honest photos are usually further apart than that. So a
// sample comes from comparing with this many of the room type's latest photos.
const compared_photos = 1_000

// Call this once for each photo but a retake, as it's accepted. `poses` are its grid's.
pub fn learn_from_accepted(edit state: State, id: Str, poses: PosedPrints) {
  claim identical(state, State { ..old state, calibrations: state.calibrations })
  claim every key: (Text, Text) {
    (state.calibrations.row(key)?.verdicts else [])
      == ((old state).calibrations.row(key)?.verdicts else [])
  }

  photo = state.photo(id)
  same_type = state.photos.all_with_key(it => it.accepted_of_type, photo.visit.type_key())
  same_visit = state.photos.all_with_key(it => it.visit, photo.visit_id).keys()
  others =
    same_type.reversed().limit(compared_photos).keys().filter(other => not same_visit.has(other))
  nearest = others.map(other => poses.distance_to(state.print(other))).min() else return

  var calibration = state.calibration(photo.visit)
  calibration.add_sample(nearest)
  state.calibrations.put(photo.visit.type_key(), calibration)
}

pub fn learn_from_verdict(edit state: State, id: Str, flag: Flag, finding: Finding) {
  claim identical(state, State { ..old state, calibrations: state.calibrations })

  // The same file is flagged whatever the threshold is, so its verdict says nothing about that. Nor
  // is it a separate photo, even if it's cleared.
  closest = flag.matches[0]
  if closest.is_same_file { return }

  if finding == :separate {
    learn_from_accepted(edit state, id, PosedPrints(state.grid(id)))
  }

  visit = state.photo(id).visit
  var calibration = state.calibration(visit)
  calibration.add_verdict(JudgedPair { distance: closest.distance, finding })
  state.calibrations.put(visit.type_key(), calibration)
}
