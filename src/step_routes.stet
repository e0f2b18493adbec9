// The routes by which coordinators define steps.
import json { Json }
import server/http { Request, Response, SignedIn }
import server/verbs { Verbs }
import ./state { database }
import ./steps { Catalog, Step, StepId }

pub fn add_routes(edit router: http.Router<Text>) {
  router.read("GET /steps", list_steps)

  // allow(mass-assignment): a coordinator sets every field of a step.
  router.write("PUT /steps/:step", define_step)
}

data StepsReply is Json { steps: Catalog }

fn list_steps(_: SignedIn<Text>, request: Request) -> StepsReply {
  database.read(request, state => StepsReply { steps: state.catalog() })
}

fn define_step(caller: SignedIn<Text>, request: Request, step: StepId, new: Step) -> Response {
  database.write(request, caller, (state, _) => {
    steps.check_definition(state.catalog(), step, new)
    state.steps.put(step, new)
    http.json_of(200, new)
  })
}
