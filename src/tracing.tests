import ./pallet { Pallet }
import ./product { Profile, Revision }
import ./samples { arrives, milk, scan_at, warehouse }
import ./units { Degrees }

fn exposures(
  pallet: Pallet,
  until: Minute,
  product: Product = Product { original: milk },
) -> List<Exposure> {
  state = warehouse()
  var tracer = Tracer(state)
  pallet.lots.map(lot => tracer.exposure(lot.history, none, product, until))
}

test "each minute is spent in the room that the lot was last scanned into" {
  var pallet = arrives("A", 10, "dock", 50)
  pallet.move("shed", scan_at(70))
  pallet.move("chiller", scan_at(70))
  pallet.move("shed", scan_at(200))
  [exposure] = exposures(pallet, 207) else panic("there's one lot")
  expect exposure.life_used == 20 * 6 + 130 + 7 * 2
  expect exposure.dock_minutes == 20 and exposure.unmonitored_minutes == 7
  expect exposures(pallet, 60)[0].life_used == 10 * 6
}

test "lots that share a pallet don't share their past" {
  var cold = arrives("A", 10, "chiller", 0), warm = arrives("B", 10, "dock", 0)
  var part = warm.split(0, 3, "C", "new", scan_at(10))
  part.move("chiller", scan_at(30))
  cold.combine(edit part, scan_at(40))
  expect exposures(cold, 100).map(it => it.life_used) == [100, 30 * 6 + 70]
  expect exposures(warm, 100).map(it => it.life_used) == [100 * 6]
}

test "new tables apply from their own minute" {
  revision = Revision { from: 70, profile: Profile { ..milk, base_rate: 0.5 } }
  product = Product { original: milk, revisions: [revision] }
  expect exposures(arrives("A", 10, "chiller", 0), 100, product)[0].life_used == 70 + 15
}

test "a release accepts what it was shown, or the warmth before it if that's less" {
  (shown, unreviewed) = each<(Degrees, Degrees)>((100, 60 + 80), (160, 80), (500, 80))
  var pallet = arrives("A", 10, "dock", 0)
  pallet.release([:unmonitored], [64], ["A"], scan_at(4))
  pallet.release([:unmonitored], [shown], ["A"], scan_at(10))
  expect exposures(pallet, 15)[0].unreviewed_warmth() == unreviewed

  // With the clock set back, it's the earlier release that counts.
  expect [3, 4, 9].map(now => exposures(pallet, now)[0].unreviewed_warmth()) == [48, 0, 80]
}

test "the last release in a minute is the one that counts" {
  var pallet = arrives("A", 10, "dock", 0)
  pallet.release([:unmonitored], [150], ["A"], scan_at(10))
  pallet.release([:unmonitored], [100], ["A"], scan_at(10))
  expect exposures(pallet, 10)[0].unreviewed_warmth() == 60
}
