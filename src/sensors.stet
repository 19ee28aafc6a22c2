// The route that sensors post their readings to.
import error
import json { Json }
import server/api_keys
import server/http { Request, Response, SignedIn }
import server/verbs { Verbs }
import ./climate
import ./state { database, long_change }
import ./timing
import ./units { Celsius, Degrees, Minute, minute_of }

pub fn add_routes(edit router: http.Router<Text>) {
  // A sensor may not retry, so a busy server finishes its request and doesn't drop it.
  options = http.Options {
    caller_kinds: ["team_key"],
    max_body: 2_000_000,
    slow: :finish,
    time_limit: long_change,
  }

  router.with(options, group => group.write("POST /readings", add_readings))
}

// Sensors report any number of places, and report faults as temperatures such as -127.
data NewReading is Json { celsius: F64, at: Moment? }

// Each is decoded by itself, so that one which isn't a `NewReading` can be refused alone.
type Batch = List<json.RawJson> where 1 <= it.size <= 20_000, "must have 1 to 20,000 readings"
data NewReadings is Json { readings: Batch }

data Reading { minute: Minute, celsius: Celsius }
data Refusal is Json { index: Int, error: Text, message: Text? = none }
data Outcome is Json { accepted: Int, refused: List<Refusal> }

fn add_readings(caller: SignedIn<Text>, request: Request, new: NewReadings) -> Response {
  database.write(request, caller, (state, tx) => {
    room = api_keys.team_of(tx.members, caller) else fail error.new(401, code: "key_revoked")
    (readings, refused) = sort_out(new.readings, tx.now)
    outcome = Outcome { accepted: readings.size, refused }
    earliest =
      readings.min_by(reading => reading.minute) else return http.json(422, json.encode(outcome))
    state.inventory.reopen(earliest.minute)
    for reading in readings {
      climate.record(edit state.readings, room, caller.id, reading.minute, reading.celsius)
    }

    http.json_of(200, outcome)
  })
}

// One bad reading doesn't spoil its batch, or a logger would send the same backlog for ever.
fn sort_out(batch: [json.RawJson], now: Moment) -> (List<Reading>, List<Refusal>) {
  var readings = List<Reading>(), refused = List<Refusal>()
  for index, sent in batch {
    reading = json.decode_strict<NewReading>(sent.text(), accepts_non_finite: false) catch problem {
      refused.push(Refusal { index, error: "unreadable", message: "{problem}" })
      continue
    }

    at = timing.happened_at(reading.at, now) catch problem {
      refused.push(Refusal { index, error: problem.name })
      continue
    }

    celsius = rounded(reading.celsius) else {
      refused.push(Refusal { index, error: "out_of_range" })
      continue
    }

    readings.push(Reading { minute: minute_of(at), celsius })
  }

  (readings, refused)
}

fn rounded(celsius: F64) -> Celsius? { Celsius.of(try Degrees.from_float(celsius, :half_up)) }
