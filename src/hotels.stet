// The hotels that the agency cleans for.
import json { Json }
import server/http { Created, Reply, Request, Response, SignedIn, Staff }
import server/verbs { Verbs }
import ./access
import ./paging { listing, Listing, Paging }
import ./state { database, Hotel, Name }

pub fn add_routes(edit router: http.Router<Text>) {
  router.write("POST /hotels", add_hotel)
  router.read("GET /hotels", list_hotels)
}

data NewHotel is Json { name: Name }
data HotelView is Json { id: Text, name: Text }

fn add_hotel(caller: Staff<Text>, request: Request, new: NewHotel) -> Response {
  database.write(request, caller, (state, tx) => {
    id = tx.new_id()
    state.hotels.insert(id, Hotel { name: new.name })
    Created(HotelView { id, name: new.name }).respond()
  })
}

fn list_hotels(caller: SignedIn<Text>, request: Request, paging: Paging) -> Listing<HotelView> {
  database.read(request, state => {
    viewer = access.viewer_for(state, caller)
    listing(state.hotels.all().page(paging.from, paging.limit, (id, hotel) => {
      if viewer.may_see_hotel(id) { HotelView { id, name: hotel.name } } else { none }
    }))
  })
}
