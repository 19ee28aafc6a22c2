// Compares all that the server shows with the plain model, after generated and chosen actions.
import json
import time
import server/scenarios { Reply }
import /src/inventory { Count }
import /src/main { with_server }
import /src/model { Case, Food, LotCode, Model, Owner, Place, Recall, Tables, Totals }
import /src/product { Life }
import /src/timeline { Timeline }
import /src/units
import ./helpers/clients { add_customer, add_sensor }
import ./helpers/model_run { Action, Corrector, Delivery, FewCases, Pick, Run }
import ./helpers/replies { covered_lots, covered_text, listed }
import ./helpers/site { open_site }
import ./helpers/times { is_in_minute, start_of_minute }

with scenarios

// ## What has to agree

fn degrees(hundredths: Int) -> Text { "{units.Degrees.units(hundredths)}" }

fn expect_totals(pallet: Reply, lot: Str, totals: Totals) {
  expect pallet.json_at("{lot}.celsius") == degrees(totals.celsius)
  expect pallet.json_at("{lot}.peak_celsius") == degrees(totals.peak)
  expect pallet.json_at("{lot}.shelf_life_left_minutes") == "{totals.life_left}.000"
  expect pallet.json_at("{lot}.shelf_life_used_minutes") == "{totals.whole.life_used}.000"
  expect pallet.json_at("{lot}.warm_degree_minutes") == degrees(totals.whole.warmth)
  expect pallet.json_at("{lot}.unreviewed_warm_degree_minutes") == degrees(totals.unreviewed_warmth)
  expect pallet.json_at("{lot}.dock_warm_degree_minutes") == degrees(totals.dock.warmth)
  expect pallet.int_at("{lot}.dock_minutes") == totals.dock.minutes
  expect pallet.int_at("{lot}.unmonitored_minutes") == totals.whole.unmonitored
  expect pallet.json_at("{lot}.recalled") == "{totals.is_recalled}"
}

fn expect_history(history: Timeline, case: Case, totals: Totals) {
  expect history.stays.size == case.scans.size
  for index, stay in history.stays {
    (scan, cost) = (case.scans[index], totals.stays[index])
    expect stay.event.name == scan.event
      and stay.pallet == "{scan.label}"
      and stay.room == scan.room.name
    expect is_in_minute(stay.at, scan.at.minute)
    expect stay.recorded_at is some(recorded_at) and is_in_minute(recorded_at, scan.at.recorded)
    expect stay.minutes == cost.minutes and stay.unmonitored_minutes == cost.unmonitored
    expect stay.warm_degree_minutes.units == cost.warmth
    expect stay.shelf_life_used_minutes == Life(cost.life_used)
  }

  expect history.points.sum(point => point.minutes) == totals.whole.minutes
  expect history.points.sum(point => point.unmonitored_minutes) == totals.whole.unmonitored
  if history.points.last() is some(last) {
    expect last.celsius.units == totals.celsius
      and last.shelf_life_left_minutes == Life(totals.life_left)
    warmest =
      history.points.map(point => point.max_celsius.units).max() else panic("it has a point")
    expect max(warmest, case.celsius * 100) == totals.peak
  }
}

fn expect_unplaced_moves(history: Reply, lot: Str, case: Case) {
  expect history.int_at("{lot}.unplaced_moves.size") == case.unplaced.size
  for index, kept in case.unplaced.sorted_by(it => it.at.minute) {
    move = "{lot}.unplaced_moves.{index}"
    expect history.text_at("{move}.pallet") == "{kept.label}"
    expect history.text_at("{move}.room") == kept.room.name
    expect time.parse(history.text_at("{move}.at")) == start_of_minute(kept.at.minute)
    expect time.parse(history.text_at("{move}.recorded_at")) is some(recorded_at)
      and is_in_minute(recorded_at, kept.at.recorded)
  }
}

fn expect_codes(history: Timeline, case: Case) {
  expect history.lot_code == case.code.typed
    and history.code_corrections.size == case.corrections.size
  for index, shown in history.code_corrections {
    made = case.corrections[index]
    expect shown.from == made.from.typed and shown.to == made.to.typed
    expect is_in_minute(shown.at, made.minute)
  }
}

fn Run.expect_search(self, code: LotCode) {
  var labels = List<Text>()
  for label, load in @plain.loads {
    if load.status == :stored and load.lots.any(lot => lot[0].code.meant == code.meant) {
      labels.push("{label}")
    }
  }

  expect listed(@site.driver, "/pallets?lot_code={code.typed.percent_encode()}")
    == labels.sorted().join(" ")
}

fn Run.expect_stock(self, owner: Owner) {
  loads = @plain.loads.filter(load => load.owner == owner)
  var stock = List<Count>()
  for food in [Food.cheese, :milk] {
    var count = Count { customer: owner.name, product: food.name, received: 0 }
    for load in loads.filter(load => load.food == food) {
      cases = load.lots.sum(lot => lot.size)
      count.received += cases
      match load.status {
        :stored | :emptied => count.stored += cases
        :shipped => count.shipped += cases
        :discarded => count.discarded += cases
      }
    }

    if count.received > 0 { stock.push(count) }
  }

  expect @customer(owner).get("/stock").json_at("stock") == json.encode(stock)
}

fn Run.expect_report(self, id: Int, recall: Recall) {
  report = @site.driver.get("/recalls/{id}")
  expect report.text_at("status") == if recall.is_open { "open" } else { "lifted" }

  var lots = List<Text>(), cases = Map<Text, Int>()
  for label in List.filled_by(@plain.loads.size, i => i).sorted_by(i => "{i}") {
    load = @plain.loads[label]
    for lot in load.lots.filter(lot => recall.covers(lot[0])) {
      lots.push("{label} {load.owner.name} {lot.size} {load.status.name} {load.room.name}")
      cases.get_or_insert(load.status.name, 0) += lot.size
    }
  }

  expect covered_lots(report).map(it => covered_text(it)) == lots
  for status in ["stored", "shipped", "discarded"] {
    expect report.int_at("cases.{status}") == (cases.get(status) else 0)
  }
}

fn Run.expect_agreement(self) {
  var queue = List<(Int, Text, Text, Bool)>()  // Shelf life, owner, label, and whether it's held.
  for label, load in @plain.loads {
    (owner, other) = (@customer(load.owner), @customer(if load.owner == :ann { :bo } else { :ann }))
    (pallet, history) = (owner.get("/pallets/{label}"), owner.get("/pallets/{label}/history"))
    expect other.get("/pallets/{label}").status() == 404

    lots = load.lots.map(lot => @plain.totals(lot[0]))
    holds = @plain.holds(load, lots)
    expect pallet.text_at("status") == load.status.name and pallet.text_at("room") == load.room.name
    expect pallet.int_at("lots.size") == lots.size and pallet.json_at("holds") == json.encode(holds)
    for index, totals in lots {
      expect pallet.int_at("lots.{index}.cases") == load.lots[index].size
      expect_totals(pallet, "lots.{index}", totals)
      timeline = json.decode<Timeline>(history.json_at("lots.{index}"))
      expect_history(timeline, load.lots[index][0], totals)
      expect_codes(timeline, load.lots[index][0])
      expect_unplaced_moves(history, "lots.{index}", load.lots[index][0])
    }

    if lots.map(lot => lot.life_left).min() is some(least) {
      expect pallet.json_at("shelf_life_left_minutes") == "{least}.000"
      if load.status == :stored {
        queue.push((least, load.owner.name, "{label}", not holds.is_empty()))
      }
    }
  }

  queue.sort()
  ship = queue.filter(it => not it.3).map(it => " {it.2}").join("")
  hold = queue.filter(it => it.3).map(it => " {it.2}").join("")
  expect @site.plan() == "ship{ship}, hold{hold}"
  for owner in Owner.all { @expect_stock(owner) }
  for code in [LotCode.plain, :other] { @expect_search(code) }
  for id, recall in @plain.recalls { @expect_report(id, recall) }
}

// Pallets 0 and 1 are Ann's milk, 2 is Bo's, and 3 is Ann's cheese. They've been on the dock for
// twenty minutes, so that a scan can be backdated.
const opening: List<Action> = [
  :revise(:milk, 1, 30),
  :revise(:cheese, 3, 60),
  :receive(Delivery {}, 20),
  :receive(Delivery {}, 20),
  :receive(Delivery { owner: :bo }, 20),
  :receive(Delivery { food: :cheese }, 20),
]

fn compare_with_model(actions: [Action]) {
  with_server(() => {
    site = open_site()
    first = Tables {
      food: :milk,
      from: 0,
      life: 10_000,
      lag: 1,
      warm_above: 4,
      allowance: 30,
      base_rate: 1,
    }

    var run = Run {
      bo: add_customer(site.admin, "bo"),
      back_dock: add_sensor(site.admin, "dock"),
      back_chiller: add_sensor(site.admin, "chiller"),
      site,
      plain: Model { tables: [first] },
    }

    for action in opening + actions { run.act(action) }
    run.expect_agreement()
    run.act(:wait(20))
    run.expect_agreement()
  })
}

// ## Generated actions

type Actions = List<Action>
  where it.size <= 30 and it.count(action => action == :wait_nine_days) <= 2

test "the server agrees with a model that follows each case" (actions: Actions) {
  set_time_limit(2m)
  compare_with_model(actions)
}

// There are few times, so that scans often tie or are repeated.
type Fives = Int where 0 <= it <= 5

type Upload =
  | move(Pick, Place, Fives)
  | move_twice(Pick, Place, Fives)
  | split(Pick, Pick, FewCases, Fives)
  | combine(Pick, Pick, Fives)
  | release(Pick)
  | ship(Pick)

type Uploads = List<Upload> where 10 <= it.size <= 24

fn Upload.actions(self) -> List<Action> {
  match self {
    :move(pick, room, late) => [:move(pick, room, late * 5)]
    :move_twice(pick, room, late) => [:move(pick, room, late * 5), :move(pick, room, late * 5)]
    :split(pick, lot, cases, late) => [:split(pick, lot, cases, late * 5)]
    :combine(pick, other, late) => [:combine(pick, other, late * 5)]
    :release(pick) => [:release(pick)]
    :ship(pick) => [:ship(pick)]
  }
}

test "the model agrees when scanners upload in any order" (uploads: Uploads) {
  set_time_limit(2m)
  compare_with_model(uploads.flat_map(upload => upload.actions()))
}

// Pallets 4 and 5 are Ann's milk too, with other codes. They're combined, so lots start out mixed.
const recalled_opening: List<Action> = [
  :limit_warmth(:milk, 100),
  :receive(Delivery { code: :sloppy }, 20),
  :receive(Delivery { code: :other }, 20),
  :combine(5, 4, 20),
  :recall(:milk, :plain, some(:ann)),
]

test "the model agrees when scanners upload in any order during a recall" (
  before: Uploads,
  after: Uploads,
) {
  set_time_limit(2m)
  lift: List<Action> = [:lift(0), :recall(:milk, :other, none), :wait(10)]
  compare_with_model(
    recalled_opening
      + before.flat_map(it => it.actions())
      + lift
      + after.flat_map(it => it.actions())
  )
}

data Retyping { pallet: Pick, lot: Pick, code: LotCode, by: Corrector }

type Retypings = List<Retyping> where 4 <= it.size <= 10

test "the model agrees when codes are corrected between uploads in any order" (
  uploads: Uploads,
  retypings: Retypings,
) {
  set_time_limit(2m)
  var actions = copy recalled_opening
  for index, upload in uploads {
    actions.append(upload.actions())
    if retypings.get(index / 2) is some(it) and index % 2 == 1 {
      actions.push(:correct(it.pallet, it.lot, it.code, it.by))
    }
  }

  compare_with_model(actions)
}

// ## Chosen actions

test "the model agrees when lots with checkpoints are split, combined and read late" {
  compare_with_model([
    :read(:dock, :front, 18, 0),
    :wait(40),
    :move(0, :chiller, 0),
    :release(0),
    :wait_nine_days,
    :split(0, 0, 3, 0),
    :move(1, :chiller, 0),
    :receive(Delivery { room: :chiller }, 0),
    :combine(5, 4, 0),
    :combine(5, 1, 0),
    :revise(:milk, 3, 30),
    :wait(45),
    :read(:chiller, :front, -2, 60),
    :crash,
    :release(0),
    :ship(0),
    :wait_nine_days,
    :split(5, 1, 3, 0),
    :correct(0, 0, :other, :driver),
  ])
}

test "the model agrees when scans are backdated, sensors differ and allowances change" {
  compare_with_model([
    :read(:chiller, :front, 2, 10),
    :read(:chiller, :back, 12, 18),
    :split(0, 0, 4, 15),
    :move(4, :chiller, 12),
    :move(1, :chiller, 10),
    :combine(1, 4, 11),
    :combine(1, 4, 10),
    :combine(0, 2, 0),
    :combine(0, 3, 0),
    :receive(Delivery { owner: :bo, food: :cheese, celsius: 28, life: 50 }, 5),
    :revise(:milk, 0, 9),
    :ship(1),
    :ship(2),
    :wait(10),
    :revise(:milk, 2, 90),
    :ship(2),
    :discard(0),
  ])
}

test "the model agrees when late readings change the warmth that a release accepted" {
  compare_with_model([
    :limit_warmth(:milk, 100),
    :receive(Delivery { celsius: 12 }, 10),
    :combine(0, 4, 0),
    :wait(15),
    :release(0),
    :release(1),
    :read(:dock, :front, 30, 30),
    :split(0, 1, 3, 0),
    :move(0, :dock, 5),
    :release(0),
    :wait(5),
    :read(:dock, :back, 24, 10),
    :wait_nine_days,
    :release(1),
  ])
}
