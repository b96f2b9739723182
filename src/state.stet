// The stored data, and the rules that every change to it has to follow.
import server/saved_state { Tx }
import server/store

// Cleaners and hotels have role 0. An admin is a supervisor who also manages other supervisors.
pub const supervisor_role = 1
pub const admin_role = 2

pub type Name = Text
  where 1 <= it.size <= 200 and it == it.trim(), "must be 1 to 200 bytes, with no space around it"

pub data Hotel { name: Name }

// What a member who isn't a supervisor is. A hotel's account holds that hotel's id.
pub type Account = cleaner | hotel(Text)

pub data State {
  accounts: store.Table<Text, Account> = store.Table(),  // by member id
  hotels: store.Table<Text, Hotel> = store.Table(),
}

pub State is store.Tables

pub const database = saved_state.Database<State>.new()

pub State is saved_state.Stored {
  keeps_members = true

  fn rules(before: State, after: State, edit tx: Tx) {
    State { accounts, hotels } = after

    is_supervisor = tx.role >= supervisor_role
    set_up_by_supervisor = accounts.all_changes(before.accounts, (_, _, _) => is_supervisor)
      and hotels.all_changes(before.hotels, (_, _, _) => is_supervisor)
    tx.guard_rule("only a supervisor sets up the work", set_up_by_supervisor)
  }
}
