// The stored data, and the rules that every change to it has to pass.
import server/saved_state { Tx }
import server/store
import ./days { Day }
import ./steps { Catalog, Step, StepId }

pub type Places = Int where 0 <= it <= 10_000

pub type State {
  pub steps: store.Table<StepId, Step> = store.Table(),

  // How many recruits a step can see on a day. A day with no places has no row.
  pub slots: store.Table<(StepId, Day), Places> = store.Table(),
}

pub State is store.Tables

pub const database = saved_state.Database<State>.new()

pub fn State.catalog(self) -> Catalog { @steps.all().to_map() }

pub State is saved_state.Stored {
  fn rules(before: State, after: State, edit tx: Tx) {
    needs_exist = after.steps.all_new_values(
      before.steps,
      step => step.needs,
      needs => needs.all(need => after.steps.has(need)),
    )
    tx.guard_rule("a step only needs steps that are defined", needs_exist)
  }
}
