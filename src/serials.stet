// Numbers each hotel's accepted photos, and has the route by which it asks for the ones that it
// hasn't had. rules/serials.stet says what always holds of those numbers.
import error
import server/http { Request, SignedIn }
import server/rules
import server/verbs { Verbs }
import ./access { Viewer }
import ./paging { Listing, Paging, WholeNumber }
import ./photo { Photo }
import ./photo_views { is_fit_to_list, PhotoView, view_if_seen }
import ./state { database, State }

pub fn add_routes(edit router: http.Router<Text>) { router.read("GET /hotels/:id/photos", list) }

// This keeps a change to 10,000 rows.
const photos_per_change = 5_000

fn needs_serial(photo: Photo) -> Bool { photo.status() == :accepted and photo.serial is none }

fn highest(state: State, hotel: Str) -> Int {
  claim result == 0 or state.serials.row((hotel, result)) is not none
  claim every serial: Int {
    if state.serials.row((hotel, serial)) is not none { serial <= result }
  }

  match state.serials.all().under(hotel).reversed().limit(1).keys().first() {
    some((_, serial)) => serial
    none => 0
  }
}

// Gives the photo its hotel's next serial. Call this in the change that accepts it.
pub fn number_if_accepted(edit state: State, id: Str) {
  claim identical(state, State { ..old state, photos: state.photos, serials: state.serials })
  claim (old state).photos.row(id) is some(was)
    and if needs_serial(was) {
      state.photos.differs_only_at((old state).photos, id)
        and state.photos.row(id) is some(numbered)
        and numbered.serial is some(serial)
        and identical(numbered, Photo { ..was, serial })
        and state.serials.differs_only_at((old state).serials, (was.visit.hotel, serial))
        and (old state).serials.row((was.visit.hotel, serial)) is none
        and state.serials.row((was.visit.hotel, serial)) == id
        and (serial == 1 or (old state).serials.row((was.visit.hotel, serial - 1)) is not none)
    } else {
      identical(state, old state)
    }

  photo = state.photo(id)
  if not needs_serial(photo) { return }

  hotel = photo.visit.hotel
  serial = highest(state, hotel) + 1
  state.serials.insert((hotel, serial), id)
  state.photos.put(id, Photo { ..photo, serial })
}

// Numbers the photos that were accepted before there were serials, in order of upload, which is
// that of their ids. Call this before serving. If it's cut short, the next call goes on from there.
pub fn number_old_photos(batch_size: Int = photos_per_change) {
  saved = database.state()
  ids = saved.photos.all()
    .filter_map(row => if needs_serial(row.value()) { row.key() } else { none })
  for batch in ids.chunks(batch_size) {
    database.change(rules.no_caller(), (state, _) => {
      for id in batch { number_if_accepted(edit state, id) }
    })
  }
}

data After is http.Query { after: WholeNumber = "0" }

fn list(
  caller: SignedIn<Text>,
  request: Request,
  id: Str,
  wanted: After,
  paging: Paging,
) -> Listing<PhotoView> {
  after = wanted.after.to_int() else Int.max_value()
  database.read(
    request,
    state => page_of_hotel(state, access.viewer_for(state, caller), id, after, paging),
  )
}

// Lists the hotel's photos whose serials are above `after`, in their order.
fn page_of_hotel(
  state: State,
  viewer: Viewer,
  hotel: Str,
  after: Int,
  paging: Paging,
) -> Listing<PhotoView> {
  spec is_open =
    state.hotels.row(hotel) is not none and (viewer == :supervisor or viewer == :hotel(hotel))
  claim if not is_open { fails error.Error { status: 404, .. } }

  // Whoever is ahead of the serials would miss the photos that get the next ones.
  spec is_reached = after <= 0 or any serial: Int {
    serial >= after and state.serials.row((hotel, serial)) is not none
  }

  claim if is_open and state.has_sound_serials() {
    if is_reached { succeeds } else { fails error.Error { status: 409, .. } }
  }

  claim if succeeds {
    every item in result.items { is_fit_to_list(state, viewer, item) }
  }

  claim if succeeds and state.has_sound_serials() {
    every item in result.items {
      item.hotel == hotel
        and item.status == :accepted
        and item.serial is some(serial)
        and serial > after
    }
  }

  _ = access.hotel_to_fetch_for(state, viewer, hotel)

  // A hotel can have such a serial if a backup has been restored.
  if after > highest(state, hotel) {
    fail error.conflict(
      "this hotel has no such serial, so fetch again from 0",
      code: "unknown_serial",
    )
  }

  ids = state.serials.all().under(hotel).after((hotel, after))
  page = ids.page<Text>(paging.from, paging.limit, (_, id) => id)
  prove every id in page.items {
    any key: (Text, Int) {
      state.serials.row(key) == id and key.0 == hotel and key.1 > after
    }
  }

  prove if state.has_sound_serials() {
    every id in page.items {
      state.photos.row(id) is some(photo)
        and photo.visit.hotel == hotel
        and photo.status() == :accepted
        and photo.serial is some(serial)
        and serial > after
    }
  }

  items = page.items.filter_map(id => view_if_seen(state, viewer, id, state.photo(id)))
  prove every item in items {
    page.items.has(item.id)
      and state.photos.row(item.id) is some(photo)
      and (item.hotel, item.status, item.serial)
        == (photo.visit.hotel, photo.status(), photo.serial)
  }

  Listing { items, next: page.next }
}
