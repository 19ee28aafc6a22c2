// Customers, people and their logins. Nobody signs up: admins come from the server's settings,
// and add the others.
import error
import json { Json }
import server/account
import server/http { Anyone, Created, NoLimit, Request, Response, SignedIn, Staff }
import server/members
import server/verbs { Verbs }
import ./access
import ./listing { Listing, Wanted }
import ./names { Code, Name }
import ./state { admin_rank, Customer, database, Person, Role }

pub fn add_routes(edit router: http.Router<Text>) {
  router.read("GET /me", show_self)
  router.write("POST /logout", log_out)
  router.read("GET /customers", list_customers)
  router.write("POST /customers", add_customer)
  router.read("GET /people", list_people)
  router.write("DELETE /people/:id", remove_person)

  // These hash a password, so they get a longer time limit.
  router.with(members.slow, group => {
    group.write("POST /login", log_in)
    group.write("POST /password", change_password)
    group.write("POST /people", add_person)
  })
}

// A name is only added once. An admin can remove only those of a lower rank, so each new one
// outranks the rest.
pub fn add_admin_from_settings() {
  highest = database.members().list().items.map(member => member.role).max() else 0
  members.add_admin_from_env_with(
    "ADMIN_NAME",
    "ADMIN_PASSWORD",
    database,
    role: max(highest + 1, admin_rank),
    (draft, admin) => {
      draft.state.people.insert(admin.id, Person { name: admin.name, role: :admin })
    },
  )
}

// server/members limits the rate of logins itself.
fn log_in(_: Anyone<NoLimit>, request: Request) -> Response {
  members.log_in_by_name(request, database)
}

fn log_out(caller: SignedIn<Text>, request: Request) -> Response {
  members.log_out(request, caller, database)
}

data NewPassword is Json { password: account.Password, new_password: account.Password }

fn change_password(caller: SignedIn<Text>, request: Request, new: NewPassword) -> Response {
  members.new_password(request, caller, new.password, new.new_password, database, (_, member) => {
    member.to_response()
  })
}

data CustomerView is Json { id: Code, name: Name }

fn add_customer(caller: Staff<Text>, request: Request, new: CustomerView) -> Response {
  database.write(request, caller, (state, tx) => {
    access.permit_change(state, tx, :manage_accounts)
    if state.customers.has(new.id) { fail error.conflict("That id is in use.", code: "taken") }
    state.customers.insert(new.id, Customer { name: new.name })
    Created(new).respond()
  })
}

fn list_customers(
  caller: SignedIn<Text>,
  request: Request,
  wanted: Wanted,
) -> Listing<CustomerView> {
  database.read(request, state => {
    _ = access.permit(state, caller.id, :see_setup)
    listing.of(state.customers.all().page(wanted.cursor, wanted.limit, (id, customer) => {
      CustomerView { id, name: customer.name }
    }))
  })
}

data PersonView is Json { id: Text, name: Text, role: Role, customer: Text? }

fn person_view(id: Str, person: Person) -> PersonView {
  PersonView { id, name: person.name, role: person.role, customer: person.customer }
}

fn show_self(caller: SignedIn<Text>, request: Request) -> PersonView {
  database.read(request, state => person_view(caller.id, error.found(state.people.get(caller.id))))
}

fn list_people(caller: Staff<Text>, request: Request, wanted: Wanted) -> Listing<PersonView> {
  database.read(request, state => {
    _ = access.permit(state, caller.id, :manage_accounts)
    listing.of(state.people.all()
      .page(wanted.cursor, wanted.limit, (id, person) => { person_view(id, person) }))
  })
}

data NewPerson is Json { name: Text, password: Text, role: Role, customer: Code? }

fn add_person(caller: Staff<Text>, request: Request, new: NewPerson) -> Response {
  error.check(new.role != :admin, "Admins are added in the server's settings.")
  error.check(
    (new.role == :customer) == (new.customer is not none),
    "Give a customer for the role customer, and for no other.",
  )

  password = members.hash_password(new.password, database)
  database.write(request, caller, (state, tx) => {
    access.permit_change(state, tx, :manage_accounts)
    if new.customer is some(id) {
      _ = error.check_field("customer", state.customers.get(id), "isn't a known customer")
    }

    member = members.add_account(edit tx, new.name, password, database)
    person = Person { name: member.name, role: new.role, customer: new.customer }
    state.people.insert(member.id, person)
    Created(person_view(member.id, person)).respond()
  })
}

fn remove_person(caller: Staff<Text>, request: Request, id: Str) -> Response {
  database.write(request, caller, (state, tx) => {
    access.permit_change(state, tx, :manage_accounts)
    _ = error.found(state.people.get(id))
    members.remove_account(edit tx, id, members.as_staff(caller), database)
    state.people.remove(id)
    http.empty(204)
  })
}
