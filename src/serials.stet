// Numbers each hotel's accepted photos, so that it can ask for the ones that it hasn't had.
import server/rules
import ./photo { Photo }
import ./state { database, State }

// This keeps a change to 10,000 rows.
const photos_per_change = 5_000

fn needs_serial(photo: Photo) -> Bool { photo.status() == :accepted and photo.serial is none }

pub fn highest(state: State, hotel: Str) -> Int {
  claim result == 0 or state.serials.row((hotel, result)) is not none
  claim every serial: Int {
    if state.serials.row((hotel, serial)) is not none { serial <= result }
  }

  match state.serials.all().under(hotel).reversed().limit(1).keys().first() {
    some((_, serial)) => serial
    none => 0
  }
}

// Gives the photo its hotel's next serial. Call this in the change that accepts it.
pub fn number_if_accepted(edit state: State, id: Str) {
  claim identical(state, State { ..old state, photos: state.photos, serials: state.serials })
  claim (old state).photos.row(id) is some(was)
    and if needs_serial(was) {
      state.photos.differs_only_at((old state).photos, id)
        and state.photos.row(id) is some(numbered)
        and numbered.serial is some(serial)
        and identical(numbered, Photo { ..was, serial })
        and state.serials.differs_only_at((old state).serials, (was.visit.hotel, serial))
        and (old state).serials.row((was.visit.hotel, serial)) is none
        and state.serials.row((was.visit.hotel, serial)) == id
        and (serial == 1 or (old state).serials.row((was.visit.hotel, serial - 1)) is not none)
    } else {
      identical(state, old state)
    }

  photo = state.photo(id)
  if not needs_serial(photo) { return }

  hotel = photo.visit.hotel
  serial = highest(state, hotel) + 1
  state.serials.insert((hotel, serial), id)
  state.photos.put(id, Photo { ..photo, serial })
}

// Numbers the photos that were accepted before there were serials, in order of upload, which is
// that of their ids. Call this before serving. If it's cut short, the next call goes on from there.
pub fn number_old_photos(batch_size: Int = photos_per_change) {
  saved = database.state()
  ids = saved.photos.all()
    .filter_map(row => if needs_serial(row.value()) { row.key() } else { none })
  for batch in ids.chunks(batch_size) {
    database.change(rules.no_caller(), (state, _) => {
      for id in batch { number_if_accepted(edit state, id) }
    })
  }
}
