// What holds of the verdicts and samples that each room type has learned from.
part of state

fn keep_learning_rules(before: State, after: State, edit tx: Tx) {
  kept = tx.keeps_rule(
    "only a supervisor changes a room type's verdicts",
    after.calibrations.all_changes(before.calibrations, (_, was, now) => {
      is_supervisor(tx) or (now?.verdicts else []) == (was?.verdicts else [])
    }),
  )
  proved require kept

  // An accepted photo stays accepted, so a visit gives one sample at most.
  if not tx.skips_proof {
    proved require after.samples_only_new_visits_since(before)
  }
}

pub spec fn State.samples_of(self, type_key: TypeKey) -> [Distance] {
  @calibrations.row(type_key)?.samples else []
}

// Whether the room type has one more sample than before, which may have pushed out its oldest.
pub spec fn State.has_one_new_sample(self, before: State, type_key: TypeKey) -> Bool {
  new = @samples_of(type_key).last() else return false
  @samples_of(type_key) == (before.samples_of(type_key) + [new]).last_items(200)
}

// Whether a visit to a room of this type has an accepted photo, and had none before.
spec fn State.has_newly_accepted_visit(self, before: State, type_key: TypeKey) -> Bool {
  any id: Text {
    @photos.row(id) is some(photo)
      and photo.status() == :accepted
      and photo.visit.type_key() == type_key
      and every other_id: Text {
        if before.photos.row(other_id) is some(other) and other.visit_id == photo.visit_id {
          other.status() != :accepted
        }
      }
  }
}

pub spec fn State.samples_only_new_visits_since(self, before: State) -> Bool {
  every key: TypeKey {
    @samples_of(key) == before.samples_of(key)
      or (@has_one_new_sample(before, key) and @has_newly_accepted_visit(before, key))
  }
}
