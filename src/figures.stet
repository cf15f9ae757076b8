// The routes for the manager's figures.
import error
import json { Json }
import server/http { Request, Response }
import server/verbs { Verbs }
import ./access { Foreman, Manager }
import ./calendar
import ./diary
import ./site { Face, Home, Machine, Name }
import ./state { database }

pub fn add_routes(edit router: http.Router<Text>) {
  router.read("GET /figures", show)

  // allow(mass-assignment): the manager sets every figure
  router.write("PUT /machines/:id", put_machine)

  // allow(mass-assignment): the manager sets every figure
  router.write("PUT /faces/:id", put_face)

  // allow(mass-assignment): the manager sets every figure
  router.write("PUT /homes/:id", put_home)
}

data Figures is Json {
  machines: Map<Text, Machine>,
  faces: Map<Text, Face>,
  homes: Map<Text, Home>,
}

fn show(_: Foreman, request: Request) -> Figures {
  database.read(request, state => Figures {
    machines: state.machines.all().to_map(),
    faces: state.faces.all().to_map(),
    homes: state.homes.all().to_map(),
  })
}

fn put_machine(caller: Manager, request: Request, id: Name, machine: Machine) -> Response {
  database.write(request, caller, (state, tx) => {
    state.machines.put(id, machine)
    diary.reassess(edit state, calendar.at(tx.now).today, state.homes.all().to_list())
    http.json_of(200, machine)
  })
}

fn put_face(caller: Manager, request: Request, id: Name, face: Face) -> Response {
  database.write(request, caller, (state, _) => {
    state.faces.put(id, face)
    http.json_of(200, face)
  })
}

fn put_home(caller: Manager, request: Request, id: Name, home: Home) -> Response {
  database.write(request, caller, (state, tx) => {
    has_known_faces = home.paths.all((face, _) => state.faces.has(face))
    error.check(has_known_faces, "A path is from an unknown face.", code: "unknown_face")
    state.homes.put(id, home)
    diary.reassess(edit state, calendar.at(tx.now).today, [(id, home)])
    http.json_of(200, home)
  })
}
