// Saves each lot's exposure as of the time when its history became final, so that finding a
// pallet's condition takes about a week of minutes, however long it's been stored. A checkpoint
// never changes an answer.
import server/http
import server/jobs
import server/rules
import server/saved_state { Tx }
import ./assessing { Assessor }
import ./pallet { Pallet }
import ./state { database, State }
import ./timing { max_lateness }
import ./units { minute_of, start_of }

// The extra hour keeps a small correction of the clock from reopening any.
const age = max_lateness + 1h

pub fn add_jobs(edit router: http.Router<Text>) {
  router.background(
    () => jobs.when_due(database, state => state.inventory.checkpoint_times(), advance)
  )
  router.background(() => drop_stale())
}

// Once the clock has been set back, one write can make every checkpoint stale. This drops them a
// pallet at a time, so that no change grows with the warehouse, and they then fall due again.
fn drop_stale() {
  loop {
    stale = database.watch(state => state.inventory.find_stale() is not none)
    if not stale.key.wait_until(() => stale.is_due()) { return }
    database.change(rules.no_caller(), (state, _) => {
      if state.inventory.find_stale() is some(label) { state.inventory.drop_stale(label) }
    })
  }
}

// Once a day, until the checkpoints have reached the end of a pallet that has left.
pub fn next_due(pallet: Pallet) -> Moment? {
  unfinished = pallet.lots.filter_map(lot => {
    reached = lot.checkpoint?.until else minute_of(lot.history.steps[0].at)
    if lot.history.end(reached + 1) > reached { reached } else { none }
  })

  start_of(try unfinished.min()) + age + 24h
}

fn advance(edit state: State, edit tx: Tx, label: Str) {
  until = minute_of(tx.now - age)
  before = copy state
  var assessor = Assessor(before)
  state.inventory.set_checkpoints(label, until, edit assessor)
}
