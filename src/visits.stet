// Visits, which a supervisor schedules and a cleaner sends pictures for.
import error
import json { Json }
import time { Date }
import server/http { Created, Reply, Request, Response, SignedIn, Staff }
import server/saved_state { Tx }
import server/verbs { Verbs }
import ./access
import ./paging { listing, Listing, PageSize }
import ./state { database, Name, Round, State, Visit }

pub fn add_routes(edit router: http.Router<Text>) {
  router.write("POST /visits", schedule)
  router.read("GET /visits", list)
  router.write("PUT /visits/:id/cleaner", put_cleaner)
}

data VisitView is Json {
  id: Text,
  hotel: Text,
  room: Text,
  room_type: Text,
  day: Date,
  round: Int,
  cleaner: Text,
}

fn view(id: Str, visit: Visit) -> VisitView {
  Visit { hotel, room, room_type, day, round, cleaner } = visit
  VisitView { id, hotel, room, room_type, day, round, cleaner }
}

fn check_cleaner(state: State, tx: Tx, id: Str) {
  is_working = state.accounts.get(id) == some(:cleaner) and tx.members.get(id)?.disabled == false
  error.check(is_working, "no such cleaner works here", code: "unknown_cleaner")
}

data NewVisit is Json { hotel: Name, room: Name, day: Date, round: Round = 1, cleaner: Name }

// Scheduling a visit again returns the first one. A duplicate would make an honest picture that was
// sent to both look like reuse.
fn schedule(caller: Staff<Text>, request: Request, new: NewVisit) -> Response {
  NewVisit { hotel, room, day, round, cleaner } = new
  database.write(request, caller, (state, tx) => {
    room_type = state.rooms.get((hotel, room))?.room_type
      else fail error.bad_request("that hotel has no such room", code: "unknown_room")
    check_cleaner(state, tx, cleaner)

    visit = Visit { hotel, room, room_type, day, round, cleaner }
    if state.visits.find(it => it.slot, visit.slot()) is some((first_id, first)) {
      return http.json_of(200, view(first_id, first))
    }

    id = tx.new_id()
    state.visits.insert(id, visit)
    Created(view(id, visit)).respond()
  })
}

data Handover is Json { cleaner: Text }

fn put_cleaner(caller: Staff<Text>, request: Request, id: Str, handover: Handover) -> Response {
  database.write(request, caller, (state, tx) => {
    http.json_of(200, view(id, hand_over(edit state, tx, id, handover.cleaner)))
  })
}

fn hand_over(edit state: State, tx: Tx, id: Str, cleaner: Str) -> Visit {
  claim succeeds
    == ((old state).visits.row(id) is some(was)
      and (old state).accounts.row(cleaner) == some(:cleaner)
      and tx.members.get(cleaner)?.disabled == false
      and every other_id: Text {
        if other_id != id and (old state).visits.row(other_id) is some(other) {
          other.slot() != Visit { ..was, cleaner }.slot()
        }
      })

  claim if succeeds { result.cleaner == cleaner and state.visits.row(id) == result }

  // So it changes no status, serial or threshold, and no other visit.
  claim identical(state, State { ..old state, visits: state.visits })
  claim state.visits.differs_only_at((old state).visits, id)

  visit = Visit { ..error.found(state.visits.get(id)), cleaner }
  check_cleaner(state, tx, cleaner)
  if state.visits.find(it => it.slot, visit.slot()) is some((other_id, _)) and other_id != id {
    fail error.conflict("that cleaner already has such a visit", code: "already_scheduled")
  }

  state.visits.put(id, visit)
  visit
}

data Wanted is http.Query { since: Date?, from: Text = "", limit: PageSize = 50 }

// Lists the viewer's visits in order of their days.
fn list(caller: SignedIn<Text>, request: Request, wanted: Wanted) -> Listing<VisitView> {
  database.read(request, state => {
    viewer = access.viewer_for(state, caller)
    var visits = state.visits.all_by(it => it.audience).under(viewer.audience())
    if wanted.since is some(day) { visits = visits.from((viewer.audience(), day)) }
    listing(visits.page(wanted.from, wanted.limit, (id, visit) => {
      if viewer.may_see_visit(visit) { view(id, visit) } else { none }
    }))
  })
}
