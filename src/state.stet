// What the server saves, and the rules that it follows. Rows are held in memory, and each change is
// synced to a log on disk before the reply is sent.
import server/members
import server/saved_state
import server/store
import ./roles { Role }

// A form shows the message that follows each `where`.
pub type UserName = Text
  where not it.is_blank() and it.char_count() <= 100, "Enter a name of up to 100 characters."

pub type DistributorName = Text
  where not it.is_blank() and it.char_count() <= 60, "Enter a name of up to 60 characters."

// A retired distributor takes no part in a week. It's never removed, since closed weeks name it.
pub data Distributor { name: DistributorName, is_retired: Bool = false }

pub type State {
  pub names: store.Table<Text, UserName> = store.Table(),  // by user id
  pub distributors: store.Table<Text, Distributor> = store.Table(),  // by id
  pub buyers: store.Table<Text, Text> = store.Table(),  // each buyer's distributor, by user id
}

pub State is store.Tables

pub const database = saved_state.Database<State>.new()

// Users sign in with an email address that they've shown is theirs. Their session is in a cookie.
pub const store_options: saved_state.Options = saved_state.Options {
  members: members.Options {
    token_transport: :cookie,
    names: :confirmed_emails,
    // So that an admin who leaves can be removed by another. Any admin can then demote or disable
    // the rest.
    top_role: Role.admin.rank(),
  },
}

pub State is saved_state.Stored {
  keeps_members = true
  keeps_jobs = true
  staff_role = Role.planner.rank()  // The lowest rank for an export that takes `Staff`.

  // This runs after every change, whichever mutation, job or sign-up made it. If a rule is broken,
  // nothing is saved. A `proved require` has `stet prove` show that no mutation breaks that rule.
  fn rules(before: State, after: State, edit tx: saved_state.Tx) {
    State { names, distributors, buyers } = after
    is_planner = tx.role >= Role.planner.rank()

    only_own_name = names.all_changes(before.names, (member_id, _, _) => member_id == tx.user_id)
    tx.guard_rule("only a planner can set someone else's name", only_own_name or is_planner)

    by_planner = distributors.all_changes(before.distributors, (_, _, _) => is_planner)
      and buyers.all_changes(before.buyers, (_, _, _) => is_planner)
    kept_by_planner =
      tx.keeps_rule("only a planner lists distributors and their buyers", by_planner)
    proved require kept_by_planner
  }
}
