// The routes that list photos, and that show one's details.
import error
import time { Date }
import server/http { Request, SignedIn }
import server/verbs { Verbs }
import ./access { Viewer }
import ./paging { listing, Listing, PageSize, Paging, WholeNumber }
import ./photo { Photo, Status }
import ./photo_views { is_right_sender, photo_view, PhotoView }
import ./serials
import ./state { database, State }

pub fn add_routes(edit router: http.Router<Text>) {
  router.read("GET /visits/:id/photos", list_for_visit)
  router.read("GET /hotels/:id/photos", list_for_hotel)
  router.read("GET /photos", list)
  router.read("GET /photos/:id", show)
}

fn list_for_visit(
  caller: SignedIn<Text>,
  request: Request,
  id: Str,
  paging: Paging,
) -> Listing<PhotoView> {
  database.read(
    request,
    state => page_of_visit(state, access.viewer_for(state, caller), id, paging),
  )
}

fn page_of_visit(state: State, viewer: Viewer, id: Str, paging: Paging) -> Listing<PhotoView> {
  claim if succeeds {
    every item in result.items { is_fit_to_list(state, viewer, item) }
  }

  // Whether it's refused depends on the visit, and not on its photos.
  claim succeeds
    == (state.visits.row(id) is some(visit)
      and (viewer == :supervisor
        or viewer == :cleaner(visit.cleaner)
        or viewer == :hotel(visit.hotel)))

  _ = access.visit(state, viewer, id)
  photos = state.photos.all_with_key(it => it.visit, id)
  listing(
    photos.page(paging.from, paging.limit, (key, photo) => view_if_seen(state, viewer, key, photo))
  )
}

data After is http.Query { after: WholeNumber = "0" }

fn list_for_hotel(
  caller: SignedIn<Text>,
  request: Request,
  id: Str,
  wanted: After,
  paging: Paging,
) -> Listing<PhotoView> {
  after = wanted.after.to_int() else Int.max_value()
  database.read(
    request,
    state => page_of_hotel(state, access.viewer_for(state, caller), id, after, paging),
  )
}

// Lists the hotel's photos whose serials are above `after`, in their order.
fn page_of_hotel(
  state: State,
  viewer: Viewer,
  hotel: Str,
  after: Int,
  paging: Paging,
) -> Listing<PhotoView> {
  spec is_open =
    state.hotels.row(hotel) is not none and (viewer == :supervisor or viewer == :hotel(hotel))
  claim if not is_open { fails error.Error { status: 404, .. } }

  // Whoever is ahead of the serials would miss the photos that get the next ones.
  spec is_reached = after <= 0 or any serial: Int {
    serial >= after and state.serials.row((hotel, serial)) is not none
  }

  claim if is_open and state.has_sound_serials() {
    if is_reached { succeeds } else { fails error.Error { status: 409, .. } }
  }

  claim if succeeds {
    every item in result.items { is_fit_to_list(state, viewer, item) }
  }

  claim if succeeds and state.has_sound_serials() {
    every item in result.items {
      item.hotel == hotel
        and item.status == :accepted
        and item.serial is some(serial)
        and serial > after
    }
  }

  _ = access.hotel_to_fetch_for(state, viewer, hotel)

  // A hotel can have such a serial if a backup has been restored.
  if after > serials.highest(state, hotel) {
    fail error.conflict(
      "this hotel has no such serial, so fetch again from 0",
      code: "unknown_serial",
    )
  }

  ids = state.serials.all().under(hotel).after((hotel, after))
  page = ids.page<Text>(paging.from, paging.limit, (_, id) => id)
  prove every id in page.items {
    any key: (Text, Int) {
      state.serials.row(key) == id and key.0 == hotel and key.1 > after
    }
  }

  prove if state.has_sound_serials() {
    every id in page.items {
      state.photos.row(id) is some(photo)
        and photo.visit.hotel == hotel
        and photo.status() == :accepted
        and photo.serial is some(serial)
        and serial > after
    }
  }

  items = page.items.filter_map(id => view_if_seen(state, viewer, id, state.photo(id)))
  prove every item in items {
    page.items.has(item.id)
      and state.photos.row(item.id) is some(photo)
      and (item.hotel, item.status, item.serial)
        == (photo.visit.hotel, photo.status(), photo.serial)
  }

  Listing { items, next: page.next }
}

data Wanted is http.Query {
  status: Status = :accepted,
  since: Date?,
  from: Text = "",
  limit: PageSize = 50,
}

fn list(caller: SignedIn<Text>, request: Request, wanted: Wanted) -> Listing<PhotoView> {
  database.read(request, state => page_of_wanted(state, access.viewer_for(state, caller), wanted))
}

// Lists the viewer's photos in order of their visits' days. A cleaner's are those that they sent.
fn page_of_wanted(state: State, viewer: Viewer, wanted: Wanted) -> Listing<PhotoView> {
  claim every item in result.items { is_fit_to_list(state, viewer, item) }
  claim if viewer is :cleaner(cleaner) {
    every item in result.items {
      state.photos.row(item.id) is some(photo) and photo.sender() == cleaner
    }
  }

  (audience, status) = (viewer.audience(), wanted.status.name)
  var photos = state.photos.all_by(it => it.audience).under((audience, status))
  if wanted.since is some(day) { photos = photos.from((audience, status, day)) }
  listing(photos.page(wanted.from, wanted.limit, (id, photo) => {
    if viewer.has_in_own_list(photo) { view_if_seen(state, viewer, id, photo) } else { none }
  }))
}

spec fn is_fit_to_list(state: State, viewer: Viewer, item: PhotoView) -> Bool {
  state.photos.row(item.id) is some(photo)
    and is_right_sender(viewer, photo, item.sender)
    and match viewer {
      :supervisor => true
      :cleaner(cleaner) => access.sent_it_or_has_its_visit(state, cleaner, photo)
      :hotel(own) => photo.visit.hotel == own
        and photo.status() == :accepted
        and item.evidence is none
        and item.retake_of is none
        and item.verdict is none
    }
}

fn view_if_seen(state: State, viewer: Viewer, id: Str, photo: Photo) -> PhotoView? {
  if viewer.may_see_photo(state, photo) { photo_view(viewer, id, photo) } else { none }
}

fn show(caller: SignedIn<Text>, request: Request, id: Str) -> PhotoView {
  database.read(request, state => {
    viewer = access.viewer_for(state, caller)
    photo_view(viewer, id, access.photo(state, viewer, id))
  })
}
