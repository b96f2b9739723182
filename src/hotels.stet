// The hotels that the agency cleans for, and their rooms.
import error
import json { Json }
import server/http { Created, Reply, Request, Response, SignedIn, Staff }
import server/verbs { Verbs }
import ./access
import ./paging { listing, Listing, Paging }
import ./state { database, Hotel, Name, Room }

pub fn add_routes(edit router: http.Router<Text>) {
  router.write("POST /hotels", add_hotel)
  router.read("GET /hotels", list_hotels)
  router.write("PUT /hotels/:id/rooms/:number", put_room)
  router.read("GET /hotels/:id/rooms", list_rooms)
  router.read("GET /hotels/:id/thresholds", list_thresholds)
}

data NewHotel is Json { name: Name }
data HotelView is Json { id: Text, name: Text }

fn add_hotel(caller: Staff<Text>, request: Request, new: NewHotel) -> Response {
  database.write(request, caller, (state, tx) => {
    id = tx.new_id()
    state.hotels.insert(id, Hotel { name: new.name })
    Created(HotelView { id, name: new.name }).respond()
  })
}

fn list_hotels(caller: SignedIn<Text>, request: Request, paging: Paging) -> Listing<HotelView> {
  database.read(request, state => {
    viewer = access.viewer_for(state, caller)
    listing(state.hotels.all().page(paging.from, paging.limit, (id, hotel) => {
      if viewer.may_see_hotel(state, id) { HotelView { id, name: hotel.name } } else { none }
    }))
  })
}

data NewRoom is Json { room_type: Name }
data RoomView is Json { number: Text, room_type: Text }

fn put_room(
  caller: Staff<Text>,
  request: Request,
  id: Str,
  number: Name,
  new: NewRoom,
) -> Response {
  database.write(request, caller, (state, _) => {
    if not state.hotels.has(id) { fail error.not_found() }
    state.rooms.put((id, number), Room { room_type: new.room_type })
    http.json_of(200, RoomView { number, room_type: new.room_type })
  })
}

fn list_rooms(
  caller: SignedIn<Text>,
  request: Request,
  id: Str,
  paging: Paging,
) -> Listing<RoomView> {
  database.read(request, state => {
    _ = access.hotel(state, access.viewer_for(state, caller), id)
    listing(state.rooms.all().under(id).page(paging.from, paging.limit, ((_, number), room) => {
      RoomView { number, room_type: room.room_type }
    }))
  })
}

data ThresholdView is Json {
  room_type: Text,
  threshold: Int,
  baseline: Int,
  typical_distance: Int?,
  samples: Int,
  verdicts: Int,
}

// Lists what has been learned about each room type.
fn list_thresholds(
  _: Staff<Text>,
  request: Request,
  id: Str,
  paging: Paging,
) -> Listing<ThresholdView> {
  database.read(request, state => {
    if not state.hotels.has(id) { fail error.not_found() }
    calibrations = state.calibrations.all().under(id)
    listing(calibrations.page(paging.from, paging.limit, ((_, room_type), learned) => {
      ThresholdView {
        room_type,
        threshold: learned.threshold(),
        baseline: learned.baseline(),
        typical_distance: learned.typical_distance(),
        samples: learned.samples.size,
        verdicts: learned.verdicts.size,
      }
    }))
  })
}
