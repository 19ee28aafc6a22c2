// These tests run the real server on a simulated network, disk and clock.
import json
import time
import server/scenarios { Reply, TestClient, day, kill, start, stored_rows, wait }
import ./inventory { Count }
import ./model {
  Case, Food, Load, LotCode, Model, Owner, Place, Reading, Recall, Sensor, Tables, Time, Totals,
}
import ./product { Band, Life, Profile, WarmthLimit }
import ./scenes/helpers/clients { add_customer, add_sensor, admin_settings }
import ./scenes/helpers/replies { covered_lots, covered_text, listed, lot_ids, refusal }
import ./scenes/helpers/site { Site, correct, delivery, open_site, send_split }
import ./scenes/helpers/times { ago, is_in_minute, start_of_minute }
import ./timeline { Timeline }
import ./units

pub fn with_server(scene: fn()) { scenarios.run(main, settings: admin_settings, scene) }

pub fn restart() {
  kill()
  start([])
}

pub fn has_checkpoint() -> Bool { stored_rows().any(row => row.value.contains("life_used")) }

// ## Late moves

// Starts the server on this data folder, with Sam as a new admin.
pub fn with_saved_data(folder: [(Str, [u8])], scene: fn()) {
  paths = folder.map(((name, _)) => "data/{name}")
  files = List.filled_by(paths.size, i => (paths[i][..], folder[i].1))
  settings = ["ADMIN_NAME=sam", "ADMIN_PASSWORD=sam password"]
  scenarios.run(main, settings: settings, files: files, scene)
}

// ## Against a plain model

type Pick = Int where 0 <= it < 6
type FewCases = Int where 1 <= it <= 10
type FewMinutes = Int where 1 <= it <= 45
type Lateness = Int where 0 <= it <= 60
type Warmth = Int where -5 <= it <= 30
type Allowance = Int where 0 <= it <= 90
type DegreeMinutes = Int where 0 <= it <= 600

// `life` is for food that arrives with little left.
data Delivery {
  owner: Owner = :ann,
  food: Food = :milk,
  code: LotCode = :plain,
  room: Place = :dock,
  celsius: Warmth = 2,
  life: Allowance? = none,
}

type Corrector = driver | manager

type Action =
  | receive(Delivery, Lateness)
  | move(Pick, Place, Lateness)
  | split(Pick, Pick, FewCases, Lateness)
  | combine(Pick, Pick, Lateness)
  | release(Pick)
  | ship(Pick)
  | discard(Pick)
  | read(Place, Sensor, Warmth, Lateness)
  | revise(Food, Pick, Allowance)
  | limit_warmth(Food, DegreeMinutes?)
  | recall(Food, LotCode, Owner?)
  | lift(Pick)
  | correct(Pick, Pick, LotCode, Corrector)
  | wait(FewMinutes)
  | wait_nine_days
  | crash

type Actions = List<Action>
  where it.size <= 30 and it.count(action => action == :wait_nine_days) <= 2

// The server's callers, and the model that it's compared with.
data Run {
  site: Site,
  bo: TestClient,
  back_dock: TestClient,
  back_chiller: TestClient,
  plain: Model,
}

fn Run.customer(self, owner: Owner) -> TestClient {
  if owner == :ann { @site.ann } else { @bo }
}

fn Run.sensor(self, room: Place, sensor: Sensor) -> TestClient {
  match (room, sensor) {
    (:dock, :front) => @site.dock
    (:dock, :back) => @back_dock
    (:chiller, :front) => @site.chiller
    (:chiller, :back) => @back_chiller
  }
}

fn minutes_ago(at: Time) -> Int? {
  if at.is_live { none } else { -at.minute }
}

fn dated(take body: json.Writer, at: Time) -> Text { ago(body, minutes_ago(at)) }

fn Run.set_tables(edit self, tables: Tables) {
  warm_above = units.Celsius(tables.warm_above)
  profile = Profile {
    shelf_life_minutes: tables.life,
    lag_minutes: tables.lag,
    warm_above_celsius: warm_above,
    max_unmonitored_minutes: tables.allowance,
    max_warm_degree_minutes: tables.warmth_limit.map(limit => WarmthLimit(limit)),
    base_rate: Life(tables.base_rate),
    bands: [
      Band { above_celsius: warm_above, rate: 2 },
      Band { above_celsius: warm_above + 6, rate: 6 },
    ],
  }

  status = if @plain.tables.any(it => it.food == tables.food) { 200 } else { 201 }
  expect @site.manager.put("/products/{tables.food.name}", json.encode(profile)).status() == status
  @plain.tables.push(tables)
}

// A pallet's label is its position in the model.
fn Run.receive(edit self, goods: Delivery, at: Time) {
  Delivery { owner, food, code, room, celsius, life } = goods
  var body =
    delivery("{@plain.loads.size}", room.name, owner.name, food.name, code.typed, 10, celsius)
  if life is some(minutes) { body = body.put("shelf_life_minutes", minutes) }
  expect @site.driver.post("/pallets", dated(body, at)).status() == 201

  case = Case {
    owner,
    food,
    arrival: @plain.loads.size,
    code,
    received: at.minute,
    celsius,
    life: life else @plain.tables_in(food, at.minute).life,
    rooms: List.filled(@plain.now - at.minute, room),
  }

  var load = Load { owner, food, room, scanned: at, lots: [List.filled(10, case)] }
  load.scan("received", @plain.loads.size, at)
  @plain.loads.push(load)
}

fn Run.move(edit self, label: Int, room: Place, at: Time) {
  (fits, is_kept) = (@plain.loads[label].takes_scan(at), @plain.keeps(label, room, at))
  reply =
    @site.driver.post("/pallets/{label}/move", dated(json.object().put("room", room.name), at))
  expect reply.status() == if fits { 200 } else if is_kept { 202 } else { 409 }
  if is_kept { @plain.keep(label, room, at) }
  if not fits { return }
  if at.minute < @plain.now { @plain.hold_again(label) }
  edit load = @plain.loads[label]
  load.room = room
  load.scan("moved", label, at)
  load.each_case(
    case => for index in at.minute - case.received..case.rooms.size { case.rooms[index] = room }
  )
}

fn Run.split(edit self, label: Int, lot_pick: Int, cases: Int, at: Time) {
  new_label = @plain.loads.size
  edit load = @plain.loads[label]
  if load.lots.is_empty() { return }
  lot = lot_pick % load.lots.size
  id = @site.driver.get("/pallets/{label}").text_at("lots.{lot}.id")
  fits =
    load.takes_scan(at) and cases <= load.lots[lot].size and cases < load.lots.sum(it => it.size)
  reply = send_split(@site.driver, "{label}", "{new_label}", cases, id, minutes_ago(at))
  expect reply.status() == if fits { 201 } else { 409 }
  if not fits { return }
  taken = load.lots[lot].split_off(load.lots[lot].size - cases)
  load.lots.retain(it => not it.is_empty())
  load.scan("split", label, at)
  var new = Load { ..load, lots: [taken] }
  new.scan("split", new_label, at)
  @plain.loads.push(new)
}

fn Run.combine(edit self, into: Int, from: Int, at: Time) {
  (target, source) = (@plain.loads[into], @plain.loads[from])
  fits = into != from
    and target.takes_scan(at)
    and source.takes_scan(at)
    and (target.owner, target.food, target.room) == (source.owner, source.food, source.room)
  body = dated(json.object().put("other_label", "{from}"), at)
  expect @site.driver.post("/pallets/{into}/combine", body).status() == if fits { 200 } else { 409 }
  if not fits { return }
  @plain.loads[into] = Load { ..target, lots: target.lots + source.lots }
  @plain.loads[into].scan("combined", into, at)
  @plain.loads[from] = Load { ..source, lots: [], status: :emptied, scanned: at }
}

fn Run.release(edit self, label: Int) {
  holds = @plain.holds_on(@plain.loads[label])
  fits = holds.has("unmonitored") or holds.has("late_scan") or holds.has("too_warm")
  reply = @site.manager.post("/pallets/{label}/release", @site.review("{label}"))
  expect reply.status() == if fits { 200 } else { 409 }
  if fits { @plain.release(label) }
}

fn Run.ship(edit self, label: Int) {
  load = @plain.loads[label]
  fits = load.status == :stored and @plain.holds_on(load).is_empty()
  expect @site.driver.post("/pallets/{label}/ship", "").status() == if fits { 200 } else { 409 }
  if fits { @plain.leave(label, :shipped) }
}

fn Run.discard(edit self, label: Int) {
  fits = @plain.loads[label].status == :stored
  reply = @site.manager.post("/pallets/{label}/discard", `{"note":"Sour."}`)
  expect reply.status() == if fits { 200 } else { 409 }
  if fits { @plain.leave(label, :discarded) }
}

// A recall's id is its position in the model.
fn Run.recall(edit self, recall: Recall) {
  customer = recall.owner.map(owner => owner.name)
  expect @site.recall("{@plain.recalls.size}", recall.code.typed, customer, recall.food.name)
      .status()
    == 201
  @plain.recalls.push(recall)
}

fn Run.lift(edit self, id: Int) {
  status = @site.lift("{id}").status()
  edit recall = @plain.recalls.get(id) else {
    expect status == 404
    return
  }

  expect status == if recall.is_open { 200 } else { 409 }
  recall.is_open = false
}

fn Run.correct(edit self, label: Int, lot_pick: Int, code: LotCode, by: Corrector) {
  client = if by == :driver { @site.driver } else { @site.manager }
  lots = @plain.loads[label].lots
  if lots.is_empty() {
    expect refusal(correct(client, "{label}", code.typed)) == "409 gone"
    return
  }

  lot = lot_pick % lots.size
  case = lots[lot][0]
  reply = correct(client, "{label}", code.typed, lot_ids(client.get("/pallets/{label}"))[lot])
  if case.code == code {
    expect refusal(reply) == "409 unchanged"
  } else if by == :driver and @plain.escapes(case.arrival, code) {
    expect refusal(reply) == "409 recalled"
  } else {
    expect reply.status() == 200
    @plain.correct(case.arrival, code)
  }
}

// Does the same to the server and to the model.
fn Run.act(edit self, action: Action) {
  count = @plain.loads.size
  match action {
    :receive(goods, late) => @receive(goods, @plain.time(late))
    :move(pick, room, late) => @move(pick % count, room, @plain.time(late))
    :split(pick, lot, cases, late) => @split(pick % count, lot, cases, @plain.time(late))
    :combine(pick, other, late) => @combine(pick % count, other % count, @plain.time(late))
    :release(pick) => @release(pick % count)
    :ship(pick) => @ship(pick % count)
    :discard(pick) => @discard(pick % count)
    :read(room, sensor, celsius, late) => {
      reading = dated(json.object().put("celsius", celsius), @plain.time(late))
      expect @sensor(room, sensor).post("/readings", "\{\"readings\":[{reading}]\}").status() == 200
      @plain.readings.push(Reading { room, sensor, minute: @plain.now - late, celsius })
    }
    :revise(food, number, allowance) => @set_tables(Tables {
      food,
      from: @plain.now,
      life: 20_000 + number,
      lag: 7 + number * 3,
      warm_above: 4 + number,
      allowance,
      base_rate: number,
    })
    :limit_warmth(food, warmth_limit) => {
      @set_tables(Tables { ..@plain.tables_in(food, @plain.now), from: @plain.now, warmth_limit })
    }
    :recall(food, code, owner) => @recall(Recall { food, code, owner })
    :lift(pick) => @lift(pick % max(@plain.recalls.size, 1))
    :correct(pick, lot, code, by) => @correct(pick % count, lot, code, by)
    :wait(minutes) => {
      wait(1m * minutes)
      @plain.wait(minutes)
    }
    :wait_nine_days => {
      wait(9 * day)
      @plain.wait(9 * 24 * 60)
    }
    :crash => restart()
  }
}

fn degrees(hundredths: Int) -> Text { "{units.Degrees.units(hundredths)}" }

fn expect_totals(pallet: Reply, lot: Str, totals: Totals) {
  expect pallet.json_at("{lot}.celsius") == degrees(totals.celsius)
  expect pallet.json_at("{lot}.peak_celsius") == degrees(totals.peak)
  expect pallet.json_at("{lot}.shelf_life_left_minutes") == "{totals.life_left}.000"
  expect pallet.json_at("{lot}.shelf_life_used_minutes") == "{totals.whole.life_used}.000"
  expect pallet.json_at("{lot}.warm_degree_minutes") == degrees(totals.whole.warmth)
  expect pallet.json_at("{lot}.unreviewed_warm_degree_minutes") == degrees(totals.unreviewed_warmth)
  expect pallet.json_at("{lot}.dock_warm_degree_minutes") == degrees(totals.dock.warmth)
  expect pallet.int_at("{lot}.dock_minutes") == totals.dock.minutes
  expect pallet.int_at("{lot}.unmonitored_minutes") == totals.whole.unmonitored
  expect pallet.json_at("{lot}.recalled") == "{totals.is_recalled}"
}

fn expect_history(history: Timeline, case: Case, totals: Totals) {
  expect history.stays.size == case.scans.size
  for index, stay in history.stays {
    (scan, cost) = (case.scans[index], totals.stays[index])
    expect stay.event.name == scan.event
      and stay.pallet == "{scan.label}"
      and stay.room == scan.room.name
    expect is_in_minute(stay.at, scan.at.minute)
    expect stay.recorded_at is some(recorded_at) and is_in_minute(recorded_at, scan.at.recorded)
    expect stay.minutes == cost.minutes and stay.unmonitored_minutes == cost.unmonitored
    expect stay.warm_degree_minutes.units == cost.warmth
    expect stay.shelf_life_used_minutes == Life(cost.life_used)
  }

  expect history.points.sum(point => point.minutes) == totals.whole.minutes
  expect history.points.sum(point => point.unmonitored_minutes) == totals.whole.unmonitored
  if history.points.last() is some(last) {
    expect last.celsius.units == totals.celsius
      and last.shelf_life_left_minutes == Life(totals.life_left)
    warmest =
      history.points.map(point => point.max_celsius.units).max() else panic("it has a point")
    expect max(warmest, case.celsius * 100) == totals.peak
  }
}

fn expect_unplaced_moves(history: Reply, lot: Str, case: Case) {
  expect history.int_at("{lot}.unplaced_moves.size") == case.unplaced.size
  for index, kept in case.unplaced.sorted_by(it => it.at.minute) {
    move = "{lot}.unplaced_moves.{index}"
    expect history.text_at("{move}.pallet") == "{kept.label}"
    expect history.text_at("{move}.room") == kept.room.name
    expect time.parse(history.text_at("{move}.at")) == start_of_minute(kept.at.minute)
    expect time.parse(history.text_at("{move}.recorded_at")) is some(recorded_at)
      and is_in_minute(recorded_at, kept.at.recorded)
  }
}

fn expect_codes(history: Timeline, case: Case) {
  expect history.lot_code == case.code.typed
    and history.code_corrections.size == case.corrections.size
  for index, shown in history.code_corrections {
    made = case.corrections[index]
    expect shown.from == made.from.typed and shown.to == made.to.typed
    expect is_in_minute(shown.at, made.minute)
  }
}

fn Run.expect_search(self, code: LotCode) {
  var labels = List<Text>()
  for label, load in @plain.loads {
    if load.status == :stored and load.lots.any(lot => lot[0].code.meant == code.meant) {
      labels.push("{label}")
    }
  }

  expect listed(@site.driver, "/pallets?lot_code={code.typed.percent_encode()}")
    == labels.sorted().join(" ")
}

fn Run.expect_stock(self, owner: Owner) {
  loads = @plain.loads.filter(load => load.owner == owner)
  var stock = List<Count>()
  for food in [Food.cheese, :milk] {
    var count = Count { customer: owner.name, product: food.name, received: 0 }
    for load in loads.filter(load => load.food == food) {
      cases = load.lots.sum(lot => lot.size)
      count.received += cases
      match load.status {
        :stored | :emptied => count.stored += cases
        :shipped => count.shipped += cases
        :discarded => count.discarded += cases
      }
    }

    if count.received > 0 { stock.push(count) }
  }

  expect @customer(owner).get("/stock").json_at("stock") == json.encode(stock)
}

fn Run.expect_report(self, id: Int, recall: Recall) {
  report = @site.driver.get("/recalls/{id}")
  expect report.text_at("status") == if recall.is_open { "open" } else { "lifted" }

  var lots = List<Text>(), cases = Map<Text, Int>()
  for label in List.filled_by(@plain.loads.size, i => i).sorted_by(i => "{i}") {
    load = @plain.loads[label]
    for lot in load.lots.filter(lot => recall.covers(lot[0])) {
      lots.push("{label} {load.owner.name} {lot.size} {load.status.name} {load.room.name}")
      cases.get_or_insert(load.status.name, 0) += lot.size
    }
  }

  expect covered_lots(report).map(it => covered_text(it)) == lots
  for status in ["stored", "shipped", "discarded"] {
    expect report.int_at("cases.{status}") == (cases.get(status) else 0)
  }
}

fn Run.expect_agreement(self) {
  var queue = List<(Int, Text, Text, Bool)>()  // Shelf life, owner, label, and whether it's held.
  for label, load in @plain.loads {
    (owner, other) = (@customer(load.owner), @customer(if load.owner == :ann { :bo } else { :ann }))
    (pallet, history) = (owner.get("/pallets/{label}"), owner.get("/pallets/{label}/history"))
    expect other.get("/pallets/{label}").status() == 404

    lots = load.lots.map(lot => @plain.totals(lot[0]))
    holds = @plain.holds(load, lots)
    expect pallet.text_at("status") == load.status.name and pallet.text_at("room") == load.room.name
    expect pallet.int_at("lots.size") == lots.size and pallet.json_at("holds") == json.encode(holds)
    for index, totals in lots {
      expect pallet.int_at("lots.{index}.cases") == load.lots[index].size
      expect_totals(pallet, "lots.{index}", totals)
      timeline = json.decode<Timeline>(history.json_at("lots.{index}"))
      expect_history(timeline, load.lots[index][0], totals)
      expect_codes(timeline, load.lots[index][0])
      expect_unplaced_moves(history, "lots.{index}", load.lots[index][0])
    }

    if lots.map(lot => lot.life_left).min() is some(least) {
      expect pallet.json_at("shelf_life_left_minutes") == "{least}.000"
      if load.status == :stored {
        queue.push((least, load.owner.name, "{label}", not holds.is_empty()))
      }
    }
  }

  queue.sort()
  ship = queue.filter(it => not it.3).map(it => " {it.2}").join("")
  hold = queue.filter(it => it.3).map(it => " {it.2}").join("")
  expect @site.plan() == "ship{ship}, hold{hold}"
  for owner in Owner.all { @expect_stock(owner) }
  for code in [LotCode.plain, :other] { @expect_search(code) }
  for id, recall in @plain.recalls { @expect_report(id, recall) }
}

// Pallets 0 and 1 are Ann's milk, 2 is Bo's, and 3 is Ann's cheese. They've been on the dock for
// twenty minutes, so that a scan can be backdated.
const opening: List<Action> = [
  :revise(:milk, 1, 30),
  :revise(:cheese, 3, 60),
  :receive(Delivery {}, 20),
  :receive(Delivery {}, 20),
  :receive(Delivery { owner: :bo }, 20),
  :receive(Delivery { food: :cheese }, 20),
]

fn compare_with_model(actions: [Action]) {
  with_server(() => {
    site = open_site()
    first = Tables {
      food: :milk,
      from: 0,
      life: 10_000,
      lag: 1,
      warm_above: 4,
      allowance: 30,
      base_rate: 1,
    }

    var run = Run {
      bo: add_customer(site.admin, "bo"),
      back_dock: add_sensor(site.admin, "dock"),
      back_chiller: add_sensor(site.admin, "chiller"),
      site,
      plain: Model { tables: [first] },
    }

    for action in opening + actions { run.act(action) }
    run.expect_agreement()
    run.act(:wait(20))
    run.expect_agreement()
  })
}

test "the server agrees with a model that follows each case" (actions: Actions) with scenarios {
  set_time_limit(2m)
  compare_with_model(actions)
}

// There are few times, so that scans often tie or are repeated.
type Fives = Int where 0 <= it <= 5

type Upload =
  | move(Pick, Place, Fives)
  | move_twice(Pick, Place, Fives)
  | split(Pick, Pick, FewCases, Fives)
  | combine(Pick, Pick, Fives)
  | release(Pick)
  | ship(Pick)

type Uploads = List<Upload> where 10 <= it.size <= 24

fn Upload.actions(self) -> List<Action> {
  match self {
    :move(pick, room, late) => [:move(pick, room, late * 5)]
    :move_twice(pick, room, late) => [:move(pick, room, late * 5), :move(pick, room, late * 5)]
    :split(pick, lot, cases, late) => [:split(pick, lot, cases, late * 5)]
    :combine(pick, other, late) => [:combine(pick, other, late * 5)]
    :release(pick) => [:release(pick)]
    :ship(pick) => [:ship(pick)]
  }
}

test "it still agrees when scanners upload in any order" (uploads: Uploads) with scenarios {
  set_time_limit(2m)
  compare_with_model(uploads.flat_map(upload => upload.actions()))
}

// Pallets 4 and 5 are Ann's milk too, with other codes. They're combined, so lots start out mixed.
const recalled_opening: List<Action> = [
  :limit_warmth(:milk, 100),
  :receive(Delivery { code: :sloppy }, 20),
  :receive(Delivery { code: :other }, 20),
  :combine(5, 4, 20),
  :recall(:milk, :plain, some(:ann)),
]

test "it still agrees when they do that during a recall" (before: Uploads, after: Uploads)
    with scenarios {
  set_time_limit(2m)
  lift: List<Action> = [:lift(0), :recall(:milk, :other, none), :wait(10)]
  compare_with_model(
    recalled_opening
      + before.flat_map(it => it.actions())
      + lift
      + after.flat_map(it => it.actions())
  )
}

data Retyping { pallet: Pick, lot: Pick, code: LotCode, by: Corrector }
type Retypings = List<Retyping> where 4 <= it.size <= 10

test "it still agrees when codes are corrected between those uploads" (
  uploads: Uploads,
  retypings: Retypings,
) with scenarios {
  set_time_limit(2m)
  var actions = copy recalled_opening
  for index, upload in uploads {
    actions.append(upload.actions())
    if retypings.get(index / 2) is some(it) and index % 2 == 1 {
      actions.push(:correct(it.pallet, it.lot, it.code, it.by))
    }
  }

  compare_with_model(actions)
}

test "it still agrees when lots with checkpoints are split, combined and read late" with scenarios {
  compare_with_model([
    :read(:dock, :front, 18, 0),
    :wait(40),
    :move(0, :chiller, 0),
    :release(0),
    :wait_nine_days,
    :split(0, 0, 3, 0),
    :move(1, :chiller, 0),
    :receive(Delivery { room: :chiller }, 0),
    :combine(5, 4, 0),
    :combine(5, 1, 0),
    :revise(:milk, 3, 30),
    :wait(45),
    :read(:chiller, :front, -2, 60),
    :crash,
    :release(0),
    :ship(0),
    :wait_nine_days,
    :split(5, 1, 3, 0),
    :correct(0, 0, :other, :driver),
  ])
}

test "it still agrees when scans are backdated, sensors differ and allowances change"
    with scenarios {
  compare_with_model([
    :read(:chiller, :front, 2, 10),
    :read(:chiller, :back, 12, 18),
    :split(0, 0, 4, 15),
    :move(4, :chiller, 12),
    :move(1, :chiller, 10),
    :combine(1, 4, 11),
    :combine(1, 4, 10),
    :combine(0, 2, 0),
    :combine(0, 3, 0),
    :receive(Delivery { owner: :bo, food: :cheese, celsius: 28, life: 50 }, 5),
    :revise(:milk, 0, 9),
    :ship(1),
    :ship(2),
    :wait(10),
    :revise(:milk, 2, 90),
    :ship(2),
    :discard(0),
  ])
}

test "it still agrees when late readings change the warmth that a release accepted" with scenarios {
  compare_with_model([
    :limit_warmth(:milk, 100),
    :receive(Delivery { celsius: 12 }, 10),
    :combine(0, 4, 0),
    :wait(15),
    :release(0),
    :release(1),
    :read(:dock, :front, 30, 30),
    :split(0, 1, 3, 0),
    :move(0, :dock, 5),
    :release(0),
    :wait(5),
    :read(:dock, :back, 24, 10),
    :wait_nine_days,
    :release(1),
  ])
}
