// A lot's history as it's shown: what each stay cost it, and a series of temperatures to plot.
import json { Json }
import ./assessing { life_left }
import ./pallet { Correction, Event, Lot }
import ./product { Life, Product }
import ./tracing { Tracer, on_arrival }
import ./units { Celsius, Degrees, Minute, start_of }

const max_points = 500

// A step, and the time from it until the next one.
pub data Stay is Json {
  event: Event,
  at: Moment,
  recorded_at: Moment?,
  pallet: Text,
  room: Text,
  by: Text?,
  note: Text?,
  minutes: Int = 0,
  unmonitored_minutes: Int = 0,
  warm_degree_minutes: Degrees = 0,
  shelf_life_used_minutes: Life = 0,
}

// A move that came after a later scan. No minutes are counted in its room.
pub data UnplacedMove is Json {
  pallet: Text,
  room: Text,
  at: Moment,
  recorded_at: Moment?,
  by: Text?,
}

pub data CodeCorrection is Json { from: Text, to: Text, at: Moment, note: Text, by: Text? }

// One or more minutes. It has their extremes, so that a long history doesn't hide a short spike.
// `celsius` and the shelf life are as of its end.
pub data Point is Json {
  from: Moment,
  minutes: Int,
  unmonitored_minutes: Int,
  max_air_celsius: Celsius,
  min_celsius: Celsius,
  max_celsius: Celsius,
  celsius: Celsius,
  shelf_life_left_minutes: Life,
}

fn Point.extend(edit self, next: Point) {
  @minutes += next.minutes
  @unmonitored_minutes += next.unmonitored_minutes
  @max_air_celsius = max(@max_air_celsius, next.max_air_celsius)
  @min_celsius = min(@min_celsius, next.min_celsius)
  @max_celsius = max(@max_celsius, next.max_celsius)
  @celsius = next.celsius
  @shelf_life_left_minutes = next.shelf_life_left_minutes
}

pub data Timeline is Json {
  id: Text,
  lot_code: Text,
  cases: Int,
  received_celsius: Celsius,
  received_shelf_life_minutes: Int,
  stays: List<Stay>,
  unplaced_moves: List<UnplacedMove>,
  code_corrections: List<CodeCorrection>,
  points: List<Point>,
}

// The points cover the minutes from `from` up to `to`. The stays always cover the whole history.
pub data Options { from: Minute?, to: Minute?, shows_names: Bool }

fn Options.shown(self, name: Str) -> Text? {
  if @shows_names { name } else { none }
}

fn code_corrections(lot: Lot, options: Options) -> List<CodeCorrection> {
  List.filled_by(lot.corrections.size, i => {
    Correction { code, at, by, note } = lot.corrections[i]
    from = if i == 0 { lot.history.arrival.code } else { lot.corrections[i - 1].code }
    CodeCorrection { from, to: code, at, note, by: options.shown(by) }
  })
}

pub fn of(
  edit tracer: Tracer,
  lot: Lot,
  product: Product,
  now: Minute,
  options: Options,
) -> Timeline {
  var stays = lot.history.steps.map(step => {
    Stay {
      event: step.event,
      at: step.at,
      recorded_at: step.recorded_at,
      pallet: step.pallet,
      room: step.room,
      by: options.shown(step.by),
      note: step.note,
    }
  })

  unplaced_moves = lot.unplaced_moves.sorted_by(step => step.at).map(step => {
    UnplacedMove {
      pallet: step.pallet,
      room: step.room,
      at: step.at,
      recorded_at: step.recorded_at,
      by: options.shown(step.by),
    }
  })

  var exposure = on_arrival(lot.history), before = exposure, points = List<Point>()
  from = max(options.from else exposure.until, exposure.until)
  to = lot.history.end(min(options.to else now, now))
  minutes_per_point = max(to - from, 1).ceil_div(max_points)
  tracer.advance(edit exposure, lot.history, product, now, (index, air, after) => {
    unmonitored_minutes = after.unmonitored_minutes - before.unmonitored_minutes
    edit stay = stays[index]
    stay.minutes += 1
    stay.unmonitored_minutes += unmonitored_minutes
    stay.warm_degree_minutes += after.warmth - before.warmth
    stay.shelf_life_used_minutes += after.life_used - before.life_used

    if from <= before.until < to {
      point = Point {
        from: start_of(before.until),
        minutes: 1,
        unmonitored_minutes,
        max_air_celsius: air.celsius,
        min_celsius: after.celsius(),
        max_celsius: after.celsius(),
        celsius: after.celsius(),
        shelf_life_left_minutes: life_left(lot, after),
      }

      if edit points.last() is some(last) and last.minutes < minutes_per_point {
        last.extend(point)
      } else {
        points.push(point)
      }
    }

    before = after
  })

  Timeline {
    id: lot.id,
    lot_code: lot.code(),
    cases: lot.cases,
    received_celsius: lot.history.arrival.celsius,
    received_shelf_life_minutes: lot.history.arrival.shelf_life_minutes,
    stays,
    unplaced_moves,
    code_corrections: code_corrections(lot, options),
    points,
  }
}
