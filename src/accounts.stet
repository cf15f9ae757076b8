// Anyone may join, but can do nothing until the manager makes them a foreman or gives them a home.
import error
import json { Json }
import settings
import server/http { Anyone, NoLimit, Request, Response, SignedIn }
import server/members
import server/rules
import server/saved_state { Tx }
import server/verbs { Verbs }
import ./access { Manager, foreman_role, manager_role }
import ./paging { Page, PageQuery }
import ./state { database, State }

pub fn add_routes(edit router: http.Router<Text>) {
  router.read("GET /me", show_self)
  router.read("GET /members", list)
  router.write("PUT /members/:id", set_rights)
  router.write("POST /logout", log_out)

  // These hash a password, so they get a longer time limit.
  router.with(members.slow, group => {
    group.write("POST /join", join)
    group.write("POST /login", log_in)
  })
}

// Leaves whoever MANAGER_NAME names as the only manager, or else fails. This doesn't use
// `members.add_admin_from_env`, which only logs a warning if it can't add them.
pub fn settle_manager() {
  // An early version added managers without replacing any.
  has_several = database.members().list().items.count(member => member.role == manager_role) > 1
  name = settings.text("MANAGER_NAME") else {
    if not has_several { return }
    fail settings.invalid("MANAGER_NAME", "there are several managers. Name the one who stays")
  }

  named = database.members().by_name(name) else return add_manager(name)
  if named.role != manager_role {
    fail settings.invalid("MANAGER_NAME", "a member who isn't a manager has it. Give a new name")
  }

  if has_several {
    database.change(rules.no_caller(), (_, tx) => make_only_manager(edit tx, named.id))
  }
}

// A new manager replaces the earlier ones in the same change, so no crash can leave two.
fn add_manager(name: Str) {
  password = settings.secret("MANAGER_PASSWORD")
    else fail settings.invalid("MANAGER_PASSWORD", "a new manager needs one")
  {
    hash = members.hash_password(password.expose(), database)
    database.change(rules.no_caller(), (_, tx) => {
      make_only_manager(edit tx, members.add_account(edit tx, name, hash, database).id)
    })
  } catch error.Error(e) {
    fail settings.invalid("MANAGER_NAME", "that manager can't be added: {e}")
  }
}

// No caller may lower a peer, but whoever starts the server may.
fn make_only_manager(edit tx: Tx, id: Str) {
  tx.allow_when_full()
  for member in tx.members.list().items {
    if member.role == manager_role and member.id != id {
      members.set_role(edit tx, member.id, 0, members.allowed_by_app(), database)
    }
  }

  members.set_role(edit tx, id, manager_role, members.allowed_by_app(), database)
}

// server/members limits the rate of these two itself.
fn join(_: Anyone<NoLimit>, request: Request) -> Response {
  members.sign_up_by_name(request, database)
}

fn log_in(_: Anyone<NoLimit>, request: Request) -> Response {
  members.log_in_by_name(request, database)
}

fn log_out(caller: SignedIn<Text>, request: Request) -> Response {
  members.log_out(request, caller, database)
}

data MemberView { id: Text, name: Text, is_manager: Bool, is_foreman: Bool, home: Text? }
MemberView is Json { writes_null = true }

fn view(state: State, member: members.Member) -> MemberView {
  MemberView {
    id: member.id,
    name: member.name,
    is_manager: member.role == manager_role,
    is_foreman: member.role == foreman_role,
    home: state.residents.get(member.id),
  }
}

fn show_self(caller: SignedIn<Text>) -> MemberView {
  view(database.state(), error.found(database.members().get(caller.id)))
}

fn list(_: Manager, query: PageQuery) -> Page<MemberView> {
  (page, state) = (database.members().list(query.cursor, query.limit), database.state())
  Page { items: page.items.map(member => view(state, member)), next: page.next }
}

data Rights is Json { is_foreman: Bool = false, home: Text? }

// Replaces both rights, so an empty object takes them away.
fn set_rights(caller: Manager, request: Request, id: Str, rights: Rights) -> Response {
  database.write(request, caller, (state, tx) => {
    role = if rights.is_foreman { foreman_role } else { 0 }
    members.set_role(edit tx, id, role, members.as_staff(caller), database)
    if rights.home is some(home) {
      error.check(state.homes.has(home), "There's no such home.", code: "unknown_home")
      state.residents.put(id, home)
    } else {
      state.residents.remove(id)
    }

    tx.withhold_stored_responses(id)
    http.json_of(200, view(state, error.found(tx.members.get(id))))
  })
}
