// What holds of accounts, hotels, rooms and visits.
part of state

fn keep_setup_rules(before: State, after: State, edit tx: Tx) {
  may_set_up = is_supervisor(tx)
  var kept = tx.keeps_rule(
    "only a supervisor sets up the work",
    after.accounts.all_changes(before.accounts, (_, _, _) => may_set_up)
      and after.hotels.all_changes(before.hotels, (_, _, _) => may_set_up)
      and after.rooms.all_changes(before.rooms, (_, _, _) => may_set_up)
      and after.visits.all_changes(before.visits, (_, _, _) => may_set_up),
  )
  proved require kept

  kept = tx.keeps_rule(
    "all that changes in a visit is its cleaner",
    after.visits.all_changes(before.visits, (_, was, now) => match (was, now) {
      (none, _) => true
      (some(former), some(handed)) => Visit { ..handed, cleaner: former.cleaner } == former
      (some(_), none) => false
    }),
  )
  proved require kept

  if not tx.skips_proof {
    proved require if before.has_distinct_visits() { after.has_distinct_visits() }
  }
}

// This doesn't call `slot`, so that it would notice a field that's added there.
spec fn State.has_distinct_visits(self) -> Bool {
  every id: Text {
    every other_id: Text {
      if id != other_id
          and @visits.row(id) is some(visit)
          and @visits.row(other_id) is some(other) {
        (visit.hotel, visit.room, visit.day, visit.round, visit.cleaner)
          != (other.hotel, other.room, other.day, other.round, other.cleaner)
      }
    }
  }
}

pub proof fn new_state_has_distinct_visits() { claim State {}.has_distinct_visits() }
