// Teaches each room type's calibration from its photos and their verdicts.
import ./calibration { JudgedPair }
import ./photo { Finding, Flag }
import ./pose { PosedPrints }
import ./state { State, TypeKey }

// The index only reaches 31 bits, and honest photos are usually further apart than that. So a
// sample comes from comparing with this many of the room type's latest photos.
const compared_photos = 1_000

// Whether the samples are as they were, but for one that the photo `id` may give if its visit has
// no other accepted photo.
spec fn is_sampled_only_if_first(before: State, after: State, id: Text) -> Bool {
  every key: TypeKey {
    if after.samples_of(key) != before.samples_of(key) {
      after.has_one_new_sample(before, key)
        and before.photos.row(id) is some(photo)
        and photo.visit.type_key() == key
        and every other_id: Text {
          if before.photos.row(other_id) is some(other) and other.visit_id == photo.visit_id {
            other_id == id or other.status() != :accepted
          }
        }
    }
  }
}

// Call this once for each photo but a retake, as it's accepted. `poses` are its grid's.
pub fn learn_from_accepted(edit state: State, id: Str, poses: PosedPrints) {
  claim identical(state, State { ..old state, calibrations: state.calibrations })
  claim is_sampled_only_if_first(old state, state, id)
  claim every key: TypeKey {
    (state.calibrations.row(key)?.verdicts else [])
      == ((old state).calibrations.row(key)?.verdicts else [])
  }

  photo = state.photo(id)

  // Only a visit's first counts, or one visit could fill the samples and set everyone's threshold.
  same_visit = state.photos.all_with_key(it => it.visit, photo.visit_id).keys()
  if same_visit.any(other => other != id and state.photo(other).status() == :accepted) { return }

  same_type = state.photos.all_with_key(it => it.accepted_of_type, photo.visit.type_key())
  others = same_type.reversed().limit(compared_photos).keys().filter(other => other != id)
  nearest = others.map(other => poses.distance_to(state.print(other))).min() else return

  var calibration = state.calibration(photo.visit.type_key())
  calibration.add_sample(nearest)
  state.calibrations.put(photo.visit.type_key(), calibration)
}

// Saving a fresh photo and then learning from it keeps the store's rule on samples.
pub proof fn new_photo_samples_only_a_new_visit(
  before: State,
  saved: State,
  after: State,
  id: Text,
) {
  require before.photos.row(id) is none, saved.photos.differs_only_at(before.photos, id)
  require saved.photos.row(id) is some(new) and new.status() == :accepted
  require identical(saved.calibrations, before.calibrations), identical(after.photos, saved.photos)
  require is_sampled_only_if_first(saved, after, id)
  claim after.samples_only_new_visits_since(before)
}

pub fn learn_from_verdict(edit state: State, id: Str, flag: Flag, finding: Finding) {
  claim identical(state, State { ..old state, calibrations: state.calibrations })
  claim is_sampled_only_if_first(old state, state, id)

  // The same file is flagged whatever the threshold is, so its verdict says nothing about that. Nor
  // is it a separate photo, even if it's cleared.
  closest = flag.matches[0]
  if closest.is_same_file { return }

  if finding == :separate {
    learn_from_accepted(edit state, id, PosedPrints(state.grid(id)))
  }

  visit = state.photo(id).visit
  var calibration = state.calibration(visit.type_key())
  calibration.add_verdict(JudgedPair { distance: closest.distance, finding })
  state.calibrations.put(visit.type_key(), calibration)
}
