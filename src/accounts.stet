// Logging in, and the accounts that supervisors make. Nobody signs up by themselves.
import error
import json { Json }
import server/account { Password }
import server/http { Anyone, Created, NoLimit, Reply, Request, Response, SignedIn, Staff }
import server/members { Member }
import server/verbs { Verbs }
import ./paging { Listing, Paging }
import ./state { database, first_admin_role, State, supervisor_role }

pub fn add_routes(edit router: http.Router<Text>) {
  router.write("POST /logout", log_out)
  router.read("GET /accounts", list)
  router.write("PUT /accounts/:id/disabled", set_disabled)

  // These hash a password, so they get a longer time limit.
  router.with(members.slow, group => {
    group.write("POST /login", log_in)
    group.write("POST /password", change_password)
    group.write("POST /accounts", add)
    group.write("PUT /accounts/:id/password", reset_password)
  })
}

// Adds nobody if the name has been used. Only whoever starts the server can add an admin, so the
// new one outranks everyone, and can shut out an admin who's been lost.
pub fn add_admin_from_env() {
  role = new_admin_role(database.members().list().items)
  members.add_admin_from_env("ADMIN_NAME", "ADMIN_PASSWORD", database, role)
}

fn new_admin_role(earlier: [Member]) -> Int {
  claim result >= first_admin_role and every member in earlier { result > member.role }

  highest = earlier.map(member => member.role).max() else return first_admin_role
  max(highest + 1, first_admin_role)
}

// server/members limits the rate of logins itself.
fn log_in(_: Anyone<NoLimit>, request: Request) -> Response {
  members.log_in_by_name(request, database)
}

fn log_out(caller: SignedIn<Text>, request: Request) -> Response {
  members.log_out(request, caller, database)
}

data PasswordChange is Json { old_password: Password, password: Password }

fn change_password(caller: SignedIn<Text>, request: Request, change: PasswordChange) -> Response {
  members.new_password(
    request,
    caller,
    change.old_password,
    change.password,
    database,
    (_, member) => { http.json_of(200, member) },
  )
}

type Kind = cleaner | hotel | supervisor

data AccountView is Json { id: Text, name: Text, kind: Kind, hotel: Text?, disabled: Bool }

fn view(state: State, member: Member) -> AccountView {
  (kind, hotel): (Kind, Text?) = match state.accounts.get(member.id) {
    some(:cleaner) => (:cleaner, none)
    some(:hotel(id)) => (:hotel, id)
    none => (:supervisor, none)
  }

  AccountView { id: member.id, name: member.name, kind, hotel, disabled: member.disabled }
}

data NewAccount is Json { name: Text, password: Text, kind: Kind, hotel: Text? }

fn add(caller: Staff<Text>, request: Request, new: NewAccount) -> Response {
  if new.kind == :supervisor and caller.role < first_admin_role {
    fail error.forbidden("only an admin can add a supervisor")
  }

  error.check(
    (new.kind == :hotel) == (new.hotel is not none),
    "a hotel's account names its hotel, and no other does",
  )
  password = members.hash_password(new.password, database)
  database.write(request, caller, (state, tx) => {
    member = members.add_account(edit tx, new.name, password, database).to_member()
    if new.hotel is some(hotel) {
      error.check(state.hotels.has(hotel), "there's no such hotel", code: "unknown_hotel")
      state.accounts.insert(member.id, :hotel(hotel))
    } else if new.kind == :cleaner {
      state.accounts.insert(member.id, :cleaner)
    } else {
      members.set_role(edit tx, member.id, supervisor_role, members.as_staff(caller), database)
    }

    Created(view(state, member)).respond()
  })
}

fn list(_: Staff<Text>, paging: Paging) -> Listing<AccountView> {
  page = database.members().list(paging.from, paging.limit)
  state = database.state()
  Listing { items: page.items.map(member => view(state, member)), next: page.next }
}

data Reset is Json { password: Text }

fn reset_password(caller: Staff<Text>, request: Request, id: Str, reset: Reset) -> Response {
  password = members.hash_password(reset.password, database)
  database.write(request, caller, (_, tx) => {
    members.set_password(edit tx, id, password, members.as_staff(caller), database)
    http.empty(204)
  })
}

data Switch is Json { disabled: Bool }

// An account is never removed, since visits and verdicts name it.
fn set_disabled(caller: Staff<Text>, request: Request, id: Str, switch: Switch) -> Response {
  database.write(request, caller, (_, tx) => {
    if switch.disabled {
      members.disable(edit tx, id, members.as_staff(caller), database)
    } else {
      members.enable(edit tx, id, members.as_staff(caller), database)
    }

    http.empty(204)
  })
}
