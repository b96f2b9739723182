// The stored data, and the rules that every change to it has to follow.
import time { Date }
import server/saved_state { Tx }
import server/store
import ./calibration { Calibration }
import ./distance_index { DistanceIndex }
import ./fingerprint { Distance, Fingerprint, Grid }
import ./photo { Photo, VisitSnapshot }
import ./screening_spec { was_screened }

// Cleaners and hotels have role 0. An admin is a supervisor who also manages other supervisors,
// and each new admin's role is above the last one's.
pub const supervisor_role = 1
pub const first_admin_role = 2

pub type Name = Text
  where 1 <= it.size <= 200 and it == it.trim(), "must be 1 to 200 bytes, with no space around it"

pub data Hotel { name: Name }

// What a member who isn't a supervisor is. A hotel's account holds that hotel's id.
pub type Account = cleaner | hotel(Text)

// A room type belongs to its hotel, since one hotel's doubles don't look like another's.
pub data Room { room_type: Name }

// Tells apart the cleanings of one room on one day.
pub type Round = Int where 1 <= it

// One cleaning of one room. It keeps the type that the room had when it was scheduled, and only its
// cleaner can change. That's whoever has the visit now, and not always the sender of its photos.
pub data Visit { hotel: Text, room: Text, room_type: Text, day: Date, round: Round, cleaner: Text }

// A hotel's id and the name of one of its room types.
pub type TypeKey = (Text, Text)

pub fn Visit.type_key(self) -> TypeKey { (@hotel, @room_type) }

pub type Slot = (Text, Text, Date, Int, Text)

// No two visits have the same slot.
pub fn Visit.slot(self) -> Slot { (@hotel, @room, @day, @round, @cleaner) }

// A list is kept for each audience, which is a cleaner's id, a hotel's id, or this.
pub const supervisors = "supervisors"

pub data VisitIndexes {
  slot: store.Index<Slot>,
  audience: store.Index<(Text, Date)>,
  workplace: store.Index<(Text, Text)>,
}

pub VisitIndexes is store.Indexes<Text, Visit> {
  fn add_keys(edit self, _id: Text, visit: Visit) {
    @slot.add_unique(visit.slot())
    @audience.add((supervisors, visit.day))
    @audience.add((visit.cleaner, visit.day))
    @audience.add((visit.hotel, visit.day))
    @workplace.add((visit.cleaner, visit.hotel))
  }
}

pub data PhotoIndexes {
  visit: store.Index<Text>,
  sha256: store.Index<Text>,
  audience: store.Index<(Text, Text, Date)>,
  accepted_of_type: store.Index<(Text, Text)>,
}

pub PhotoIndexes is store.Indexes<Text, Photo> {
  fn add_keys(edit self, _id: Text, photo: Photo) {
    @visit.add(photo.visit_id)
    @sha256.add(photo.file.sha256)

    (visit, status) = (photo.visit, photo.status())
    @audience.add((supervisors, status.name, visit.day))
    @audience.add((photo.sender(), status.name, visit.day))
    if status != :accepted { return }

    // A hotel could time how long its list takes to skip the photos that it may not see.
    @audience.add((visit.hotel, status.name, visit.day))
    @accepted_of_type.add(visit.type_key())
  }
}

pub data LegacyAnswerIndexes { sha256: store.Index<Text> }

pub LegacyAnswerIndexes is store.Indexes<(Text, Text), Text> {
  fn add_keys(edit self, key: (Text, Text), _photo_id: Text) { @sha256.add(key.1) }
}

pub data State {
  accounts: store.Table<Text, Account> = store.Table(),  // by member id
  hotels: store.Table<Text, Hotel> = store.Table(),
  rooms: store.Table<(Text, Text), Room> = store.Table(),  // by hotel id and room number
  visits: store.Table<Text, Visit, store.InMemory, VisitIndexes> = store.Table(),
  photos: store.Table<Text, Photo, store.InMemory, PhotoIndexes> = store.Table(),
  grids: store.Table<Text, Grid> = store.Table(),                        // by photo id
  index: DistanceIndex = DistanceIndex(),                                // by photo id
  calibrations: store.Table<(Text, Text), Calibration> = store.Table(),  // by `Visit.type_key`

  // Each accepted photo's id, by its hotel's id and its serial.
  serials: store.Table<(Text, Int), Text> = store.Table(),

  // The releases before retakes answered another shot of a room with the photo that it looked like,
  // and didn't keep it. This has that photo's id, by the visit's id and the file's hash.
  legacy_answers: store.Table<(Text, Text), Text, store.InMemory, LegacyAnswerIndexes> =
    store.Table(),
}

pub State is store.Tables { legacy_answers as "look_alikes" }

pub const database = saved_state.Database<State>.new()

pub fn State.calibration(self, key: TypeKey) -> Calibration {
  @calibrations.get(key) else Calibration {}
}

// These are for an id that came from the State itself.
pub fn State.photo(self, id: Str) -> Photo {
  @photos.get(id) else panic("photos are never removed")
}

pub fn State.print(self, id: Str) -> Fingerprint {
  @index.prints.get(id) else panic("every photo has a fingerprint")
}

pub fn State.grid(self, id: Str) -> Grid { @grids.get(id) else panic("every photo has a grid") }

// Whether the photo `id` has been the answer when this file was sent for this visit.
pub spec fn State.has_answered(self, visit_id: Text, sha256: Text, id: Text) -> Bool {
  @photos.row(id) is some(photo)
    and photo.visit_id == visit_id
    and (photo.file.sha256 == sha256 or @legacy_answers.row((visit_id, sha256)) == id)
}

// The same, for whichever visit the photo `id` belongs to.
pub spec fn State.is_same_file(self, sha256: Text, id: Text) -> Bool {
  @photos.row(id) is some(photo) and @has_answered(photo.visit_id, sha256, id)
}

// Whether no visit has been sent this file.
pub spec fn State.is_new_file(self, sha256: Text) -> Bool {
  every id: Text { not @is_same_file(sha256, id) }
}

spec fn State.remembers_answers_of(self, before: State) -> Bool {
  every visit_id: Text {
    every sha256: Text {
      every id: Text {
        if before.has_answered(visit_id, sha256, id) { @has_answered(visit_id, sha256, id) }
      }
    }
  }
}

// Whether each file that's newly answered is kept as a photo of its own, which isn't rejected.
spec fn State.keeps_files_sent_since(self, before: State) -> Bool {
  every visit_id: Text {
    every sha256: Text {
      every id: Text {
        if @has_answered(visit_id, sha256, id)
            and not before.has_answered(visit_id, sha256, id)
            and before.legacy_answers.row((visit_id, sha256)) != id {
          @photos.row(id) is some(own) and own.file.sha256 == sha256 and own.status() != :rejected
        }
      }
    }
  }
}

// Whether each hotel's serials have no gaps, and each is on just one photo, which is that hotel's
// and accepted. That's so of data that has none yet.
pub spec fn State.has_sound_serials(self) -> Bool {
  every hotel: Text {
    every serial: Int {
      if @serials.row((hotel, serial)) is some(id) {
        @photos.row(id) is some(photo)
          and photo.visit.hotel == hotel
          and photo.serial == serial
          and (serial == 1 or @serials.row((hotel, serial - 1)) is not none)
      }
    }
  }
    and every id: Text {
      if @photos.row(id) is some(photo) and photo.serial is some(serial) {
        photo.status() == :accepted and @serials.row((photo.visit.hotel, serial)) == id
      }
    }
}

// So a new serial is above all that its hotel has had, and a hotel that asks after those gets it.
pub proof fn no_serial_is_left_below(state: State, hotel: Text, low: Int, high: Int) {
  require state.has_sound_serials(), 1 <= low <= high, state.serials.row((hotel, high)) is not none
  claim state.serials.row((hotel, low)) is not none

  if low < high { no_serial_is_left_below(state, hotel, low, high - 1) }
}

pub proof fn new_state_has_sound_serials() { claim State {}.has_sound_serials() }

// This doesn't call `slot`, so that it would notice a field that's added there.
spec fn State.has_distinct_visits(self) -> Bool {
  every id: Text {
    every other_id: Text {
      if id != other_id
          and @visits.row(id) is some(visit)
          and @visits.row(other_id) is some(other) {
        (visit.hotel, visit.room, visit.day, visit.round, visit.cleaner)
          != (other.hotel, other.room, other.day, other.round, other.cleaner)
      }
    }
  }
}

pub proof fn new_state_has_distinct_visits() { claim State {}.has_distinct_visits() }

pub spec fn State.samples_of(self, type_key: TypeKey) -> [Distance] {
  @calibrations.row(type_key)?.samples else []
}

// Whether the room type has one more sample than before, which may have pushed out its oldest.
pub spec fn State.has_one_new_sample(self, before: State, type_key: TypeKey) -> Bool {
  new = @samples_of(type_key).last() else return false
  @samples_of(type_key) == (before.samples_of(type_key) + [new]).last_items(200)
}

// Whether a visit to a room of this type has an accepted photo, and had none before.
spec fn State.has_newly_accepted_visit(self, before: State, type_key: TypeKey) -> Bool {
  any id: Text {
    @photos.row(id) is some(photo)
      and photo.status() == :accepted
      and photo.visit.type_key() == type_key
      and every other_id: Text {
        if before.photos.row(other_id) is some(other) and other.visit_id == photo.visit_id {
          other.status() != :accepted
        }
      }
  }
}

pub spec fn State.samples_only_new_visits_since(self, before: State) -> Bool {
  every key: TypeKey {
    @samples_of(key) == before.samples_of(key)
      or (@has_one_new_sample(before, key) and @has_newly_accepted_visit(before, key))
  }
}

pub State is saved_state.Stored {
  keeps_files = true
  keeps_members = true

  fn rules(before: State, after: State, edit tx: Tx) {
    State {
      accounts,
      hotels,
      rooms,
      visits,
      photos,
      grids,
      index,
      calibrations,
      serials,
      legacy_answers,
    } = after

    is_supervisor = tx.role >= supervisor_role
    set_up_by_supervisor = accounts.all_changes(before.accounts, (_, _, _) => is_supervisor)
      and hotels.all_changes(before.hotels, (_, _, _) => is_supervisor)
      and rooms.all_changes(before.rooms, (_, _, _) => is_supervisor)
      and visits.all_changes(before.visits, (_, _, _) => is_supervisor)
    kept_set_up_by_supervisor =
      tx.keeps_rule("only a supervisor sets up the work", set_up_by_supervisor)
    proved require kept_set_up_by_supervisor

    only_handed_over = visits.all_changes(before.visits, (_, was, now) => match (was, now) {
      (none, _) => true
      (some(former), some(handed)) => Visit { ..handed, cleaner: former.cleaner } == former
      (some(_), none) => false
    })

    kept_only_handed_over =
      tx.keeps_rule("all that changes in a visit is its cleaner", only_handed_over)
    proved require kept_only_handed_over

    sent_by_cleaner = photos.all_changes(before.photos, (_, was, now) => match (was, now) {
      (none, some(new)) => visits.get(new.visit_id) is some(visit)
        and visit.cleaner == tx.user_id
        and new.visit == VisitSnapshot(visit)
        and new.sender() == tx.user_id
      else => true
    })

    kept_sent_by_cleaner =
      tx.keeps_rule("only a visit's cleaner sends its pictures", sent_by_cleaner)
    proved require kept_sent_by_cleaner

    nothing_is_lost = photos.all_changes(before.photos, (_, _, now) => now is not none)
      and grids.all_old_rows(before.grids, _ => false)
      and index.prints.all_old_rows(before.index.prints, _ => false)
    kept_nothing_is_lost =
      tx.keeps_rule("photos, grids and fingerprints are kept for good", nothing_is_lost)
    proved require kept_nothing_is_lost

    // A proof can't assume this of the photo that a verdict edits, so it's checked as it runs.
    is_whole =
      photos.all_changes(before.photos, (id, _, _) => grids.has(id) and index.prints.has(id))
    tx.guard_rule("a photo has a grid and a fingerprint", is_whole)

    answers_stand = legacy_answers.all_changes(before.legacy_answers, (_, _, _) => false)
    kept_answers_stand =
      tx.keeps_rule("no legacy answer is added, changed or removed", answers_stand)
    proved require kept_answers_stand

    only_by_verdict = photos.all_changes(before.photos, (_, was, now) => match (was, now) {
      (none, some(new)) => new.verdict() is none
      (some(same), some(numbered)) if Photo { ..numbered, serial: same.serial } == same => true
      (some(waiting), some(judged)) => is_supervisor
        and waiting.status() == :under_review
        and judged.verdict() is some(verdict)
        and verdict.supervisor == tx.user_id
        and Photo { ..judged, serial: waiting.serial } == waiting.with_verdict(verdict)
      (_, none) => false
    })

    kept_only_by_verdict = tx.keeps_rule(
      "all that changes in a photo, besides its serial, is one verdict, by a supervisor",
      only_by_verdict,
    )
    proved require kept_only_by_verdict

    accepted_are_numbered = photos.all_changes(before.photos, (id, was, now) => {
      photo = now else return false
      serial = photo.serial else return photo.status() != :accepted and was?.serial is none
      photo.status() == :accepted
        and serials.get((photo.visit.hotel, serial)) == id
        and (was?.serial is none or was?.serial == serial)
    })

    // Its proof is below, since it needs the earlier serials to be sound.
    tx.guard_rule("a photo gets a serial just when it's accepted, for good", accepted_are_numbered)

    serials_run_on = serials.all_changes(before.serials, ((hotel, serial), was, now) => {
      was is none
        and now is some(id)
        and photos.get(id) is some(photo)
        and photo.visit.hotel == hotel
        and photo.serial == serial
        and (serial == 1 or serials.has((hotel, serial - 1)))
    })

    kept_serials_run_on =
      tx.keeps_rule("a hotel's serials run on from 1, each for one of its photos", serials_run_on)
    proved require kept_serials_run_on

    taught_by_supervisor = calibrations.all_changes(before.calibrations, (_, was, now) => {
      is_supervisor or (now?.verdicts else []) == (was?.verdicts else [])
    })

    kept_taught_by_supervisor =
      tx.keeps_rule("only a supervisor changes a room type's verdicts", taught_by_supervisor)
    proved require kept_taught_by_supervisor

    // These never run, since they're about every row.
    if not tx.skips_proof {
      proved require after.remembers_answers_of(before)
      proved require after.keeps_files_sent_since(before)
      proved require if before.has_distinct_visits() { after.has_distinct_visits() }
      proved require if before.has_sound_serials() {
        accepted_are_numbered and after.has_sound_serials()
      }

      proved require every id: Text {
        if before.photos.row(id) is none and photos.row(id) is not none {
          was_screened(before, after, id)
        }
      }

      // An accepted photo stays accepted, so a visit gives one sample at most.
      proved require after.samples_only_new_visits_since(before)
    }
  }
}
