// Who may do what. Handlers ask this module, and don't test the caller themselves.
import error
import server/saved_state { Tx }
import ./state { Person, Role, State }

pub type Action =
  | manage_accounts
  | see_setup
  | manage_rooms
  | set_tables
  | scan
  | see_pallets
  | see_dispatch
  | ship
  | review
  | see_recalls
  | recall
  | correct_code

pub table may(role: Role, action: Action) -> Bool {
  _                               | :see_pallets     => true
  :customer                       | _                => false
  _                               | :see_setup       => true
  _                               | :see_recalls     => true
  :admin                          | :manage_accounts => true
  :admin                          | :manage_rooms    => true
  :quality_manager                | :set_tables      => true
  :driver                         | :scan            => true
  :dispatcher or :quality_manager | :see_dispatch    => true
  :dispatcher or :driver          | :ship            => true
  :quality_manager                | :review          => true
  :quality_manager                | :recall          => true
  :driver or :quality_manager     | :correct_code    => true
  _                               | _                => false
}

// Someone who has been allowed an action.
pub check Viewer { person: Person }

pub fn permit(state: State, user_id: Str, action: Action) -> Viewer {
  claim succeeds == (state.people.get(user_id) is some(person) and may(person.role, action))
  claim if succeeds { state.people.get(user_id) == some(result.person) }

  if state.people.get(user_id) is some(person) and may(person.role, action) {
    return Viewer { person }
  }

  fail error.forbidden("Your role doesn't allow that.", code: "not_allowed")
}

// The same, for whoever a change is made for.
pub fn permit_change(state: State, tx: Tx, action: Action) { _ = permit(state, tx.user_id, action) }

// For `State.rules`. It doesn't go through `may`, so that a slip there is caught.
pub fn is_quality_manager(state: State, tx: Tx) -> Bool {
  state.people.get(tx.user_id)?.role == :quality_manager
}

// The company that a customer is limited to. It's none for staff.
pub fn Viewer.own_customer(self) -> Text? { @person.customer }

pub spec fn Viewer.is_staff(self) -> Bool { @person.role != :customer }

pub fn Viewer.sees(self, customer: Str) -> Bool {
  claim result == (@person.role != :customer or @person.customer == some(Text(customer)))

  @person.customer is not some(own) or own == customer
}

// Taking cases out from under a recall is as good as lifting it for them.
pub fn Viewer.may_end_recall(self) -> Bool {
  claim result == (@person.role == :quality_manager)

  may(@person.role, :recall)
}

pub fn Viewer.name(self) -> Str { @person.name }

// Returns the customer to search for, given the one that was asked for. None means all of them.
pub fn Viewer.narrow(self, asked_for: Text?) -> Text? {
  if asked_for is some(id) and not @sees(id) { fail error.not_found() }
  asked_for else @own_customer()
}
