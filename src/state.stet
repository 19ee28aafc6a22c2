// The stored data, and the rules that every change has to follow. Rows are kept in memory, and each
// change is synced to a log on disk before its response is sent.
import system
import server/saved_state { Tx }
import server/store
import ./access
import ./assessing { holds_on }
import ./climate { Readings, Room }
import ./inventory { Inventory, outlasts_change }
import ./journey { Facts }
import ./names { Code, Name }
import ./product { Product }
import ./recall { only_opens_or_lifts, Recalls }
import ./soundness { keeps_the_past }
import ./timing { max_lateness }
import ./units { minute_of }

pub type Role = admin | quality_manager | dispatcher | driver | customer

// `customer` is the company that a customer's login belongs to.
pub data Person { name: Text, role: Role, customer: Code? = none }
  where (role == :customer) == (customer is not none)

pub data Customer { name: Name }

pub type State {
  pub people: store.Table<Text, Person> = store.Table(),  // by account id
  pub customers: store.Table<Text, Customer> = store.Table(),
  pub rooms: store.Table<Text, Room> = store.Table(),
  pub readings: Readings = store.Table(),
  pub products: store.Table<Text, Product> = store.Table(),
  pub inventory: Inventory = Inventory(),
  pub recalls: Recalls = store.Table(),
}

pub State is store.Tables

pub const database = saved_state.Database<State>.new()

// A scanner may be offline for a week, and then send again what it got no reply to.
const retry_days = 8
const daily_keys_per_caller = 100_000

pub const store_options = saved_state.Options {
  idempotency_key_ttl: 24h * retry_days,
  max_idempotency_keys_per_caller: daily_keys_per_caller * retry_days,
  max_change_bytes: system.no_limit,  // See `reaches_all_cases` in pallet_writes.stet.
}

// The time limit for a write that can take seconds, as one that assesses a pallet may. Without one,
// the server stops a change after a second.
pub const long_change = 2m

pub spec fn State.facts(self) -> Facts {
  Facts { rooms: @rooms, readings: @readings, products: @products, recalls: @recalls }
}

// Whether every lot's scans are in order, and every checkpoint is right unless it's stale. The
// claims on a lot's totals need this. It's true of a new server, and `rules` has every change keep
// it true.
pub spec fn State.is_sound(self) -> Bool { @inventory.is_sound(@facts()) }

pub proof fn new_state_is_sound() { claim State {}.is_sound() }
pub proof fn new_codes_agree() { claim State {}.inventory.codes_agree() }

// The server library's lowest role for an admin, which lets them manage other people's accounts.
pub const admin_rank = 1

pub State is saved_state.Stored {
  keeps_members = true

  // This runs after every change, whichever route or job made it. If a rule is broken, nothing is
  // saved.
  fn rules(before: State, after: State, edit tx: Tx) {
    // A new table won't compile until it's listed here.
    State { people, customers: _, rooms, readings, products, inventory, recalls } = after

    only_admins = people.all_changes(before.people, (_, _, _) => tx.role >= admin_rank)
    tx.guard_rule("only an admin gives out roles", only_admins)

    // Histories are worked out from a room's settings, so an edit would rewrite them.
    tx.guard_rule("a room never changes", rooms.all_old_rows(before.rooms, _ => false))

    // A minute is final once it's a week old, or a checkpoint has counted it.
    now = minute_of(tx.now)
    first_open = max(minute_of(tx.now - max_lateness), inventory.final_before)
    only_added = climate.only_adds(readings, before.readings, first_open, now)
    tx.guard_rule("readings are only added, and not to final minutes", only_added)

    in_time = inventory.scans_only_in(before.inventory, first_open, now)
    tx.guard_rule("scans aren't added to final minutes", in_time)

    only_revised = products.all_changes(before.products, (_, old_row, new_row) => {
      earlier = old_row else return true
      new_row is some(later) and later.is_revision_of(earlier, max(now, first_open))
    })

    tx.guard_rule("new tables don't apply to the past", only_revised)

    kept_balance = tx.keeps_rule("case counts balance", inventory.cases_balance(before.inventory))
    proved require kept_balance

    tx.guard_rule("cases keep their history", inventory.keeps_histories(before.inventory))
    proved require tx.skips_proof or inventory.forgets_nothing(before.inventory)

    in_place = inventory.lots_follow_pallets(before.inventory)
    kept_place = tx.keeps_rule("a lot is where its pallet is", in_place)
    proved require kept_place

    // A release or a larger allowance or limit would end a hold.
    ends_no_hold = inventory.releases_nothing(before.inventory)
      and products.all_changes(before.products, (_, _, _) => false)
    is_manager = access.is_quality_manager(before, tx)
    only_manager = ends_no_hold or is_manager
    kept_reviewer =
      tx.keeps_rule("only the quality manager releases pallets or sets tables", only_manager)
    proved require kept_reviewer

    tx.guard_rule("a recall is only opened or lifted", only_opens_or_lifts(recalls, before.recalls))
    manager_recalls = is_manager or recalls.all_changes(before.recalls, (_, _, _) => false)
    kept_recaller =
      tx.keeps_rule("only the quality manager opens or lifts recalls", manager_recalls)
    proved require kept_recaller

    none_held =
      inventory.ships_only(before.inventory, pallet => { holds_on(before, pallet, now).is_empty() })

    tx.guard_rule("a held pallet doesn't ship", none_held)

    if not tx.skips_proof {
      proved require keeps_the_past(after.facts(), before.facts(), inventory.final_before)
      proof outlasts_change(inventory, after.facts(), before.facts())
      proved require if before.is_sound() { after.is_sound() }
      proved require if before.is_sound() {
        inventory.ships_nothing_held(before.inventory, before.facts(), now)
      }

      // Saving readings or tables rewrites no pallet, so the warehouse's size can't get in its way.
      proved require inventory.has_same_rows(before.inventory)
        or (identical(readings, before.readings) and identical(products, before.products))

      // Cases that arrived together always show the same lot code.
      proved require if before.inventory.codes_agree() { inventory.codes_agree() }

      // Nobody else takes a case off an open recall's report, wherever the case is.
      proved require is_manager or inventory.keeps_reports(before.inventory, before.recalls)

      // With the readings, tables and recalls as they were, nobody else ends a hold in any way.
      proved require if before.is_sound() and not is_manager {
        inventory.keeps_holds(before.inventory, before.facts(), now)
      }
    }
  }
}
