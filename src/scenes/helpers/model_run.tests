// Does each action to both the server and the plain model in src/model.tests, and expects the
// status that the model gives.
import json
import server/scenarios { TestClient, day, wait }
import /src/main { restart }
import /src/model {
  Case, Food, Load, LotCode, Model, Owner, Place, Reading, Recall, Sensor, Tables, Time,
}
import /src/product { Band, Life, Profile, WarmthLimit }
import /src/units
import ./replies { lot_ids, refusal }
import ./site { Site, correct, delivery, send_split }
import ./times { ago }

pub type Pick = Int where 0 <= it < 6
pub type FewCases = Int where 1 <= it <= 10
pub type FewMinutes = Int where 1 <= it <= 45
pub type Lateness = Int where 0 <= it <= 60
pub type Warmth = Int where -5 <= it <= 30
pub type Allowance = Int where 0 <= it <= 90
pub type DegreeMinutes = Int where 0 <= it <= 600

// `life` is for food that arrives with little left.
pub data Delivery {
  owner: Owner = :ann,
  food: Food = :milk,
  code: LotCode = :plain,
  room: Place = :dock,
  celsius: Warmth = 2,
  life: Allowance? = none,
}

pub type Corrector = driver | manager

pub type Action =
  | receive(Delivery, Lateness)
  | move(Pick, Place, Lateness)
  | split(Pick, Pick, FewCases, Lateness)
  | combine(Pick, Pick, Lateness)
  | release(Pick)
  | ship(Pick)
  | discard(Pick)
  | read(Place, Sensor, Warmth, Lateness)
  | revise(Food, Pick, Allowance)
  | limit_warmth(Food, DegreeMinutes?)
  | recall(Food, LotCode, Owner?)
  | lift(Pick)
  | correct(Pick, Pick, LotCode, Corrector)
  | wait(FewMinutes)
  | wait_nine_days
  | crash

// The server's callers, and the model that it's compared with.
pub data Run {
  site: Site,
  bo: TestClient,
  back_dock: TestClient,
  back_chiller: TestClient,
  plain: Model,
}

pub fn Run.customer(self, owner: Owner) -> TestClient {
  if owner == :ann { @site.ann } else { @bo }
}

fn Run.sensor(self, room: Place, sensor: Sensor) -> TestClient {
  match (room, sensor) {
    (:dock, :front) => @site.dock
    (:dock, :back) => @back_dock
    (:chiller, :front) => @site.chiller
    (:chiller, :back) => @back_chiller
  }
}

fn minutes_ago(at: Time) -> Int? {
  if at.is_live { none } else { -at.minute }
}

fn dated(take body: json.Writer, at: Time) -> Text { ago(body, minutes_ago(at)) }

fn Run.set_tables(edit self, tables: Tables) {
  warm_above = units.Celsius(tables.warm_above)
  profile = Profile {
    shelf_life_minutes: tables.life,
    lag_minutes: tables.lag,
    warm_above_celsius: warm_above,
    max_unmonitored_minutes: tables.allowance,
    max_warm_degree_minutes: tables.warmth_limit.map(limit => WarmthLimit(limit)),
    base_rate: Life(tables.base_rate),
    bands: [
      Band { above_celsius: warm_above, rate: 2 },
      Band { above_celsius: warm_above + 6, rate: 6 },
    ],
  }

  status = if @plain.tables.any(it => it.food == tables.food) { 200 } else { 201 }
  expect @site.manager.put("/products/{tables.food.name}", json.encode(profile)).status() == status
  @plain.tables.push(tables)
}

// A pallet's label is its position in the model.
fn Run.receive(edit self, goods: Delivery, at: Time) {
  Delivery { owner, food, code, room, celsius, life } = goods
  var body =
    delivery("{@plain.loads.size}", room.name, owner.name, food.name, code.typed, 10, celsius)
  if life is some(minutes) { body = body.put("shelf_life_minutes", minutes) }
  expect @site.driver.post("/pallets", dated(body, at)).status() == 201

  case = Case {
    owner,
    food,
    arrival: @plain.loads.size,
    code,
    received: at.minute,
    celsius,
    life: life else @plain.tables_in(food, at.minute).life,
    rooms: List.filled(@plain.now - at.minute, room),
  }

  var load = Load { owner, food, room, scanned: at, lots: [List.filled(10, case)] }
  load.scan("received", @plain.loads.size, at)
  @plain.loads.push(load)
}

fn Run.move(edit self, label: Int, room: Place, at: Time) {
  (fits, is_kept) = (@plain.loads[label].takes_scan(at), @plain.keeps(label, room, at))
  reply =
    @site.driver.post("/pallets/{label}/move", dated(json.object().put("room", room.name), at))
  expect reply.status() == if fits { 200 } else if is_kept { 202 } else { 409 }
  if is_kept { @plain.keep(label, room, at) }
  if not fits { return }
  if at.minute < @plain.now { @plain.hold_again(label) }
  edit load = @plain.loads[label]
  load.room = room
  load.scan("moved", label, at)
  load.each_case(
    case => for index in at.minute - case.received..case.rooms.size { case.rooms[index] = room }
  )
}

fn Run.split(edit self, label: Int, lot_pick: Int, cases: Int, at: Time) {
  new_label = @plain.loads.size
  edit load = @plain.loads[label]
  if load.lots.is_empty() { return }
  lot = lot_pick % load.lots.size
  id = @site.driver.get("/pallets/{label}").text_at("lots.{lot}.id")
  fits =
    load.takes_scan(at) and cases <= load.lots[lot].size and cases < load.lots.sum(it => it.size)
  reply = send_split(@site.driver, "{label}", "{new_label}", cases, id, minutes_ago(at))
  expect reply.status() == if fits { 201 } else { 409 }
  if not fits { return }
  taken = load.lots[lot].split_off(load.lots[lot].size - cases)
  load.lots.retain(it => not it.is_empty())
  load.scan("split", label, at)
  var new = Load { ..load, lots: [taken] }
  new.scan("split", new_label, at)
  @plain.loads.push(new)
}

fn Run.combine(edit self, into: Int, from: Int, at: Time) {
  (target, source) = (@plain.loads[into], @plain.loads[from])
  fits = into != from
    and target.takes_scan(at)
    and source.takes_scan(at)
    and (target.owner, target.food, target.room) == (source.owner, source.food, source.room)
  body = dated(json.object().put("other_label", "{from}"), at)
  expect @site.driver.post("/pallets/{into}/combine", body).status() == if fits { 200 } else { 409 }
  if not fits { return }
  @plain.loads[into] = Load { ..target, lots: target.lots + source.lots }
  @plain.loads[into].scan("combined", into, at)
  @plain.loads[from] = Load { ..source, lots: [], status: :emptied, scanned: at }
}

fn Run.release(edit self, label: Int) {
  holds = @plain.holds_on(@plain.loads[label])
  fits = holds.has("unmonitored") or holds.has("late_scan") or holds.has("too_warm")
  reply = @site.manager.post("/pallets/{label}/release", @site.review("{label}"))
  expect reply.status() == if fits { 200 } else { 409 }
  if fits { @plain.release(label) }
}

fn Run.ship(edit self, label: Int) {
  load = @plain.loads[label]
  fits = load.status == :stored and @plain.holds_on(load).is_empty()
  expect @site.driver.post("/pallets/{label}/ship", "").status() == if fits { 200 } else { 409 }
  if fits { @plain.leave(label, :shipped) }
}

fn Run.discard(edit self, label: Int) {
  fits = @plain.loads[label].status == :stored
  reply = @site.manager.post("/pallets/{label}/discard", `{"note":"Sour."}`)
  expect reply.status() == if fits { 200 } else { 409 }
  if fits { @plain.leave(label, :discarded) }
}

// A recall's id is its position in the model.
fn Run.recall(edit self, recall: Recall) {
  customer = recall.owner.map(owner => owner.name)
  expect @site.recall("{@plain.recalls.size}", recall.code.typed, customer, recall.food.name)
      .status()
    == 201
  @plain.recalls.push(recall)
}

fn Run.lift(edit self, id: Int) {
  status = @site.lift("{id}").status()
  edit recall = @plain.recalls.get(id) else {
    expect status == 404
    return
  }

  expect status == if recall.is_open { 200 } else { 409 }
  recall.is_open = false
}

fn Run.correct(edit self, label: Int, lot_pick: Int, code: LotCode, by: Corrector) {
  client = if by == :driver { @site.driver } else { @site.manager }
  lots = @plain.loads[label].lots
  if lots.is_empty() {
    expect refusal(correct(client, "{label}", code.typed)) == "409 gone"
    return
  }

  lot = lot_pick % lots.size
  case = lots[lot][0]
  reply = correct(client, "{label}", code.typed, lot_ids(client.get("/pallets/{label}"))[lot])
  if case.code == code {
    expect refusal(reply) == "409 unchanged"
  } else if by == :driver and @plain.escapes(case.arrival, code) {
    expect refusal(reply) == "409 recalled"
  } else {
    expect reply.status() == 200
    @plain.correct(case.arrival, code)
  }
}

// Does the same to the server and to the model.
pub fn Run.act(edit self, action: Action) {
  count = @plain.loads.size
  match action {
    :receive(goods, late) => @receive(goods, @plain.time(late))
    :move(pick, room, late) => @move(pick % count, room, @plain.time(late))
    :split(pick, lot, cases, late) => @split(pick % count, lot, cases, @plain.time(late))
    :combine(pick, other, late) => @combine(pick % count, other % count, @plain.time(late))
    :release(pick) => @release(pick % count)
    :ship(pick) => @ship(pick % count)
    :discard(pick) => @discard(pick % count)
    :read(room, sensor, celsius, late) => {
      reading = dated(json.object().put("celsius", celsius), @plain.time(late))
      expect @sensor(room, sensor).post("/readings", "\{\"readings\":[{reading}]\}").status() == 200
      @plain.readings.push(Reading { room, sensor, minute: @plain.now - late, celsius })
    }
    :revise(food, number, allowance) => @set_tables(Tables {
      food,
      from: @plain.now,
      life: 20_000 + number,
      lag: 7 + number * 3,
      warm_above: 4 + number,
      allowance,
      base_rate: number,
    })
    :limit_warmth(food, warmth_limit) => {
      @set_tables(Tables { ..@plain.tables_in(food, @plain.now), from: @plain.now, warmth_limit })
    }
    :recall(food, code, owner) => @recall(Recall { food, code, owner })
    :lift(pick) => @lift(pick % max(@plain.recalls.size, 1))
    :correct(pick, lot, code, by) => @correct(pick % count, lot, code, by)
    :wait(minutes) => {
      wait(1m * minutes)
      @plain.wait(minutes)
    }
    :wait_nine_days => {
      wait(9 * day)
      @plain.wait(9 * 24 * 60)
    }
    :crash => restart()
  }
}
