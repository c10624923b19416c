// What the server saves, and the rules that every change has to follow. Rows are held in memory,
// and each change is synced to a log on disk before the reply is sent.
import time { Date }
import server/members
import server/saved_state
import server/store
import ./model { Building, Name, Schedule }
import ./roles
import ./roles { Role }

pub type State {
  pub names: store.Table<Text, Name> = store.Table(),  // by account id
  pub buildings: store.Table<Text, Building> = store.Table(),
  pub schedule: Schedule = Schedule {},
  pub days_off: store.Table<Date, Name> = store.Table(),
}

pub State is store.Tables

pub const database = saved_state.Database<State>.new()

// Users sign in with an email address that they've shown is theirs. Their session is in a cookie.
pub const store_options: saved_state.Options = saved_state.Options {
  members: members.Options {
    token_transport: :cookie,
    names: :confirmed_emails,
    top_role: Role.admin.rank(),  // This lets an admin remove another who has left.
  },
}

pub State is saved_state.Stored {
  keeps_members = true
  keeps_jobs = true
  staff_role = Role.coordinator.rank()  // The lowest rank for an export that takes `Staff`.

  // This runs after every change, and nothing is saved if a rule is broken. Each `proved require`
  // also has `stet prove` show that no mutation can break its rule.
  fn rules(before: State, after: State, edit tx: saved_state.Tx) {
    State { names, buildings, schedule, days_off } = after
    is_coordinator = roles.is_at_least(tx.role, :coordinator)

    only_own_name = names.all_changes(before.names, (id, _, _) => id == tx.user_id)
    tx.guard_rule("only a coordinator sets someone else's name", is_coordinator or only_own_name)

    same_setup = buildings.all_changes(before.buildings, (_, _, _) => false)
      and days_off.all_changes(before.days_off, (_, _, _) => false)
      and schedule == before.schedule
    kept_setup = tx.keeps_rule("only a coordinator changes the setup", is_coordinator or same_setup)
    proved require kept_setup
  }
}
