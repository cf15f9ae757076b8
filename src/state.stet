// The stored data, and the rules that every change to it has to follow.
import server/saved_state { Tx }
import server/store
import ./access { manager_role }
import ./site { Face, Home, Machine, max_faces, max_homes, max_machines }

pub type State {
  pub machines: store.Table<Text, Machine> = store.Table(),
  pub faces: store.Table<Text, Face> = store.Table(),
  pub homes: store.Table<Text, Home> = store.Table(),
  pub residents: store.Table<Text, Text> = store.Table(),  // each neighbor's home, by member id
}

pub State is store.Tables

pub const database = saved_state.Database<State>.new()

pub State is saved_state.Stored {
  keeps_members = true

  fn rules(before: State, after: State, edit tx: Tx) {
    // A new table won't compile until it's listed here.
    State { machines: _, faces: _, homes: _, residents } = after

    same_residents = residents.all_changes(before.residents, (_, _, _) => false)
    tx.guard_rule(
      "only the manager says who lives where",
      same_residents or tx.role >= manager_role,
    )

    figure_rules(before, after, edit tx)
  }
}

inline fn figure_rules(before: State, after: State, edit tx: Tx) {
  unchanged = after.machines.all_changes(before.machines, (_, _, _) => false)
    and after.faces.all_changes(before.faces, (_, _, _) => false)
    and after.homes.all_changes(before.homes, (_, _, _) => false)
  tx.guard_rule("only the manager changes the figures", unchanged or tx.role >= manager_role)

  within_limits = after.machines.size() <= max_machines
    and after.faces.size() <= max_faces
    and after.homes.size() <= max_homes
  tx.guard_rule(
    "the site stays within its size limits",
    within_limits,
    message: "A site has at most 200 machines, 50 faces and 100 homes.",
  )
}
