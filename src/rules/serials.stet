// What holds of the serials that number each hotel's accepted photos.
part of state

fn keep_serial_rules(before: State, after: State, edit tx: Tx) {
  accepted_are_numbered = after.photos.all_changes(before.photos, (id, was, now) => {
    photo = now else return false
    serial = photo.serial else return photo.status() != :accepted and was?.serial is none
    photo.status() == :accepted
      and after.serials.get((photo.visit.hotel, serial)) == id
      and (was?.serial is none or was?.serial == serial)
  })

  // This one is only proved where the earlier serials are sound, and every change keeps them so.
  tx.guard_rule("a photo gets a serial just when it's accepted, for good", accepted_are_numbered)
  if not tx.skips_proof {
    proved require if before.has_sound_serials() {
      accepted_are_numbered and after.has_sound_serials()
    }
  }

  kept = tx.keeps_rule(
    "a hotel's serials run on from 1, each for one of its photos",
    after.serials.all_changes(before.serials, ((hotel, serial), was, now) => {
      was is none
        and now is some(id)
        and after.photos.get(id) is some(photo)
        and photo.visit.hotel == hotel
        and photo.serial == serial
        and (serial == 1 or after.serials.has((hotel, serial - 1)))
    }),
  )
  proved require kept
}

// Whether each hotel's serials have no gaps, and each is on just one photo, which is that hotel's
// and accepted. That's so of data that has none yet.
pub spec fn State.has_sound_serials(self) -> Bool {
  every hotel: Text {
    every serial: Int {
      if @serials.row((hotel, serial)) is some(id) {
        @photos.row(id) is some(photo)
          and photo.visit.hotel == hotel
          and photo.serial == serial
          and (serial == 1 or @serials.row((hotel, serial - 1)) is not none)
      }
    }
  }
    and every id: Text {
      if @photos.row(id) is some(photo) and photo.serial is some(serial) {
        photo.status() == :accepted and @serials.row((photo.visit.hotel, serial)) == id
      }
    }
}

// So a new serial is above all that its hotel has had, and a hotel that asks after those gets it.
pub proof fn no_serial_is_left_below(state: State, hotel: Text, low: Int, high: Int) {
  require state.has_sound_serials(), 1 <= low <= high, state.serials.row((hotel, high)) is not none
  claim state.serials.row((hotel, low)) is not none

  if low < high { no_serial_is_left_below(state, hotel, low, high - 1) }
}

pub proof fn new_state_has_sound_serials() { claim State {}.has_sound_serials() }
