// Numbers each hotel's accepted photos, so that it can ask for the ones that it hasn't had.
import ./photo { Photo }
import ./state { State }

// Gives the photo its hotel's next serial. Call this in the change that accepts it.
pub fn number(edit state: State, id: Str) {
  photo = state.photo(id)
  hotel = photo.visit.hotel
  serial = match state.serials.all().under(hotel).reversed().limit(1).keys().first() {
    some((_, last)) => last + 1
    none => 1
  }

  state.serials.insert((hotel, serial), id)
  state.photos.put(id, Photo { ..photo, serial })
}
