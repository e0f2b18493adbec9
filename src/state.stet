// The stored data, and the rules that every change to it has to pass.
import server/saved_state { Tx }
import server/store
import ./steps { Catalog, Step, StepId }

pub type State { pub steps: store.Table<StepId, Step> = store.Table() }
pub State is store.Tables

pub const database = saved_state.Database<State>.new()

pub fn State.catalog(self) -> Catalog { @steps.all().to_map() }

pub State is saved_state.Stored {
  fn rules(before: State, after: State, edit tx: Tx) {
    needs_exist = after.steps.all_new_values(
      before.steps,
      step => step.needs,
      needs => needs.all(need => after.steps.has(need)),
    )
    tx.guard_rule("a step only needs steps that are defined", needs_exist)
  }
}
