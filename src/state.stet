// The stored data, and the rules that every change to it has to pass.
import server/saved_state { Tx }
import server/store
import ./roles { Role }

pub type State {
  pub roles: store.Table<Text, Role> = store.Table(),  // by member id
}

pub State is store.Tables

pub const database = saved_state.Database<State>.new()

pub State is saved_state.Stored {
  keeps_members = true

  fn rules(before: State, after: State, edit tx: Tx) {
    // A new table won't compile until it's listed here.
    State { roles: given_roles } = after

    roles_by_administrator =
      given_roles.all_changes(before.roles, (_, _, _) => { tx.role >= roles.administrator_rank })

    tx.guard_rule("only an administrator gives roles", roles_by_administrator)
  }
}
