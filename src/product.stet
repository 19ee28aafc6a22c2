// The quality manager's tables for a product.
import json { Json }
import ./units { Celsius, Degrees, Minute }

// Minutes of shelf life.
pub type Life = Decimal(3)

// The shelf life that one minute uses up. It's never negative, so nothing gives any back.
pub type Rate = Life where 0 <= it <= 1_000_000

pub data Band is Json { above_celsius: Celsius, rate: Rate }

pub type Bands = List<Band>
  where it.size <= 100 and is_rising(it), "must be at most 100, in rising order of temperature"

fn is_rising(bands: [Band]) -> Bool {
  every i in 1..bands.size { bands[i - 1].above_celsius < bands[i].above_celsius }
}

pub type LagMinutes = Int where 1 <= it <= 100_000
pub type MinuteCount = Int where 0 <= it <= 100_000_000
pub type WarmthLimit = Degrees where 0 <= it <= 100_000_000

pub data Profile is Json {
  shelf_life_minutes: MinuteCount,  // What a lot has as it arrives.
  lag_minutes: LagMinutes,  // Each minute, the food closes this fraction of its gap to the air.
  warm_above_celsius: Celsius,  // Warmth is totaled from here up.
  max_unmonitored_minutes: MinuteCount,
  max_warm_degree_minutes: WarmthLimit? = none,  // Of unreviewed warmth.
  base_rate: Rate,                               // For food that's not above any band.
  bands: Bands,
}

// Returns the rate of the highest band that the food is above. Rates needn't rise with the
// temperature, since some food is harmed by cold.
pub fn Profile.rate_at(self, celsius: Celsius) -> Rate {
  claim if @bands.all(band => celsius <= band.above_celsius) { result == @base_rate }
  claim every i, band in @bands {
    if celsius > band.above_celsius and @bands[i + 1..].all(next => celsius <= next.above_celsius) {
      result == band.rate
    }
  }

  passed = @bands.partition_point(band => celsius > band.above_celsius)
  if passed == 0 { @base_rate } else { @bands[passed - 1].rate }
}

pub data Revision { from: Minute, profile: Profile }

pub data Product { original: Profile, revisions: List<Revision> = [] }

// The tables that were set last, of those that had begun by `minute`.
pub spec fn Product.tables_in(self, minute: Int) -> Profile {
  opaque
  @revisions.filter(it => it.from <= minute).last()?.profile else @original
}

// A revision applies from the minute that it's made in, so it leaves what's been deducted alone.
pub fn Product.profile_at(self, minute: Minute) -> read Profile {
  claim identical(result, @tables_in(minute))

  if @revisions.last_where(it => it.from <= minute) is some(revision) { return revision.profile }
  @original
}

// Returns how far the profile at `minute` is sure to apply, looking no further than `limit`.
pub fn Product.unrevised_until(self, minute: Minute, limit: Minute) -> Minute {
  require minute < limit

  claim minute < result <= limit
  claim @revisions.all(it => not (minute < it.from < result))
  claim every later in minute..result { identical(@tables_in(later), @tables_in(minute)) }

  var end = limit
  for revision in @revisions {
    if minute < revision.from < end { end = revision.from }
  }

  end
}

pub fn Product.is_revision_of(self, earlier: Product, now: Minute) -> Bool {
  @original == earlier.original
    and @revisions.first_items(earlier.revisions.size) == earlier.revisions
    and @revisions[earlier.revisions.size..].all(it => it.from >= now)
}
