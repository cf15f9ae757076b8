// The routes for the manager's figures.
import server/http { Request, Response }
import server/verbs { Verbs }
import ./access { Manager }
import ./site { Machine, Name }
import ./state { database }

pub fn add_routes(edit router: http.Router<Text>) {
  // allow(mass-assignment): the manager sets every figure
  router.write("PUT /machines/:id", put_machine)
}

fn put_machine(caller: Manager, request: Request, id: Name, machine: Machine) -> Response {
  database.write(request, caller, (state, _) => {
    state.machines.put(id, machine)
    http.json_of(200, machine)
  })
}
