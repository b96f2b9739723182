// The hotels that the agency cleans for.
import json { Json }
import server/http { Created, Reply, Request, Response, Staff }
import server/verbs { Verbs }
import ./state { database, Hotel, Name }

pub fn add_routes(edit router: http.Router<Text>) { router.write("POST /hotels", add_hotel) }

data NewHotel is Json { name: Name }
data HotelView is Json { id: Text, name: Text }

fn add_hotel(caller: Staff<Text>, request: Request, new: NewHotel) -> Response {
  database.write(request, caller, (state, tx) => {
    id = tx.new_id()
    state.hotels.insert(id, Hotel { name: new.name })
    Created(HotelView { id, name: new.name }).respond()
  })
}
