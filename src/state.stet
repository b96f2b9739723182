// The stored data, and the rules that every change to it has to follow.
part rules/setup, rules/photos, rules/answers, rules/serials, rules/learning

import time { Date }
import server/saved_state { Tx }
import server/store
import ./calibration { Calibration }
import ./distance_index { DistanceIndex }
import ./fingerprint { Distance, Fingerprint, Grid }
import ./photo { Photo, VisitSnapshot }
import ./screening_spec { was_screened }

// Cleaners and hotels have role 0. An admin is a supervisor who also manages other supervisors,
// and each new admin's role is above the last one's.
pub const supervisor_role = 1
pub const first_admin_role = 2

pub type Name = Text
  where 1 <= it.size <= 200 and it == it.trim(), "must be 1 to 200 bytes, with no space around it"

pub data Hotel { name: Name }

// What a member who isn't a supervisor is. A hotel's account holds that hotel's id.
pub type Account = cleaner | hotel(Text)

// A room type belongs to its hotel, since one hotel's doubles don't look like another's.
pub data Room { room_type: Name }

// Tells apart the cleanings of one room on one day.
pub type Round = Int where 1 <= it

// One cleaning of one room. It keeps the type that the room had when it was scheduled, and only its
// cleaner can change. That's whoever has the visit now, and not always the sender of its photos.
pub data Visit { hotel: Text, room: Text, room_type: Text, day: Date, round: Round, cleaner: Text }

// A hotel's id and the name of one of its room types.
pub type TypeKey = (Text, Text)

pub fn Visit.type_key(self) -> TypeKey { (@hotel, @room_type) }

pub type Slot = (Text, Text, Date, Int, Text)

// No two visits have the same slot.
pub fn Visit.slot(self) -> Slot { (@hotel, @room, @day, @round, @cleaner) }

// A list is kept for each audience, which is a cleaner's id, a hotel's id, or this.
pub const supervisors = "supervisors"

pub data VisitIndexes {
  slot: store.Index<Slot>,
  audience: store.Index<(Text, Date)>,
  workplace: store.Index<(Text, Text)>,
}

pub VisitIndexes is store.Indexes<Text, Visit> {
  fn add_keys(edit self, _id: Text, visit: Visit) {
    @slot.add_unique(visit.slot())
    @audience.add((supervisors, visit.day))
    @audience.add((visit.cleaner, visit.day))
    @audience.add((visit.hotel, visit.day))
    @workplace.add((visit.cleaner, visit.hotel))
  }
}

pub data PhotoIndexes {
  visit: store.Index<Text>,
  sha256: store.Index<Text>,
  audience: store.Index<(Text, Text, Date)>,
  accepted_of_type: store.Index<(Text, Text)>,
}

pub PhotoIndexes is store.Indexes<Text, Photo> {
  fn add_keys(edit self, _id: Text, photo: Photo) {
    @visit.add(photo.visit_id)
    @sha256.add(photo.file.sha256)

    (visit, status) = (photo.visit, photo.status())
    @audience.add((supervisors, status.name, visit.day))
    @audience.add((photo.sender(), status.name, visit.day))
    if status != :accepted { return }

    // A hotel could time how long its list takes to skip the photos that it may not see.
    @audience.add((visit.hotel, status.name, visit.day))
    @accepted_of_type.add(visit.type_key())
  }
}

pub data LegacyAnswerIndexes { sha256: store.Index<Text> }

pub LegacyAnswerIndexes is store.Indexes<(Text, Text), Text> {
  fn add_keys(edit self, key: (Text, Text), _photo_id: Text) { @sha256.add(key.1) }
}

pub data State {
  accounts: store.Table<Text, Account> = store.Table(),  // by member id
  hotels: store.Table<Text, Hotel> = store.Table(),
  rooms: store.Table<(Text, Text), Room> = store.Table(),  // by hotel id and room number
  visits: store.Table<Text, Visit, store.InMemory, VisitIndexes> = store.Table(),
  photos: store.Table<Text, Photo, store.InMemory, PhotoIndexes> = store.Table(),
  grids: store.Table<Text, Grid> = store.Table(),                        // by photo id
  index: DistanceIndex = DistanceIndex(),                                // by photo id
  calibrations: store.Table<(Text, Text), Calibration> = store.Table(),  // by `Visit.type_key`

  // Each accepted photo's id, by its hotel's id and its serial.
  serials: store.Table<(Text, Int), Text> = store.Table(),

  // The releases before retakes answered another shot of a room with the photo that it looked like,
  // and didn't keep it. This has that photo's id, by the visit's id and the file's hash.
  legacy_answers: store.Table<(Text, Text), Text, store.InMemory, LegacyAnswerIndexes> =
    store.Table(),
}

pub State is store.Tables { legacy_answers as "look_alikes" }

pub const database = saved_state.Database<State>.new()

pub fn State.calibration(self, key: TypeKey) -> Calibration {
  @calibrations.get(key) else Calibration {}
}

// These are for an id that came from the State itself.
pub fn State.photo(self, id: Str) -> Photo {
  @photos.get(id) else panic("photos are never removed")
}

pub fn State.print(self, id: Str) -> Fingerprint {
  @index.prints.get(id) else panic("every photo has a fingerprint")
}

pub fn State.grid(self, id: Str) -> Grid { @grids.get(id) else panic("every photo has a grid") }

pub State is saved_state.Stored {
  keeps_files = true
  keeps_members = true

  // Each file in rules/ has all that holds of one subject. A `keeps_rule` or a `guard_rule` is
  // checked on every change. A `proved require` never runs, but is proved for every route.
  fn rules(before: State, after: State, edit tx: Tx) {
    // This names every table, so that one can't be added without a look at its rules.
    State {
      accounts: _,
      hotels: _,
      rooms: _,
      visits: _,
      photos: _,
      grids: _,
      index: _,
      calibrations: _,
      serials: _,
      legacy_answers: _,
    } = after

    keep_setup_rules(before, after, edit tx)
    keep_photo_rules(before, after, edit tx)
    keep_answer_rules(before, after, edit tx)
    keep_serial_rules(before, after, edit tx)
    keep_learning_rules(before, after, edit tx)

    // This stays here, since only a function with such a line of its own passes on those above.
    if not tx.skips_proof {
      proved require every id: Text {
        if before.photos.row(id) is none and after.photos.row(id) is not none {
          was_screened(before, after, id)
        }
      }
    }
  }
}

fn is_supervisor(tx: Tx) -> Bool { tx.role >= supervisor_role }
