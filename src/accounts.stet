// Logging in and out. Nobody signs up: the first admin comes from the server's settings.
import error
import json { Json }
import server/http { Anyone, NoLimit, Request, Response, SignedIn }
import server/members
import server/verbs { Verbs }
import ./state { admin_rank, database, Person }

pub fn add_routes(edit router: http.Router<Text>) {
  router.read("GET /me", show_self)
  router.write("POST /logout", log_out)

  // These hash a password, so they get a longer time limit.
  router.with(members.slow, group => { group.write("POST /login", log_in) })
}

pub fn add_first_admin() {
  members.add_admin_from_env_with(
    "ADMIN_NAME",
    "ADMIN_PASSWORD",
    database,
    role: admin_rank,
    (draft, admin) => {
      draft.state.people.insert(admin.id, Person { name: admin.name, role: :admin })
    },
  )
}

// server/members limits the rate of logins itself.
fn log_in(_: Anyone<NoLimit>, request: Request) -> Response {
  members.log_in_by_name(request, database)
}

fn log_out(caller: SignedIn<Text>, request: Request) -> Response {
  members.log_out(request, caller, database)
}

data PersonView is Json { id: Text, name: Text, role: Text }

fn show_self(caller: SignedIn<Text>, request: Request) -> PersonView {
  database.read(request, state => {
    person = error.found(state.people.get(caller.id))
    PersonView { id: caller.id, name: person.name, role: person.role.name }
  })
}
