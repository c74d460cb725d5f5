// The stored data, and the rules that every change to it has to follow.
import server/saved_state { Tx }
import server/store
import ./access { Role }
import ./grid { Grid }

pub type State { pub grid: Grid? = none }
pub State is store.Tables

pub const database = saved_state.Database<State>.new()

pub State is saved_state.Stored {
  keeps_members = true

  // This runs after every change, whichever route made it. If a rule is broken, nothing is saved.
  fn rules(before: State, after: State, edit tx: Tx) {
    State { grid } = after  // A new table won't compile until it's listed here.

    set_by_supervisor = grid == before.grid or tx.role == Role.supervisor.level
    tx.guard_rule("only a supervisor sets the grid", set_by_supervisor)
  }
}
