import random
import ./matching { Demand }

test "it books just what a matching from scratch would find, whatever was canceled" (seed: u64) {
  var rng = random.new(seed)
  changes = List.filled_by(4 + rng.below(30), change => change)
  ways = List.filled_by(1 + rng.below(12), _ => {
    rarity = 1 + rng.below(8)
    List.filled_by(1 + rng.below(2), _ => changes.filter(_ => rng.below(rarity) == 0))
  })

  var bookings = Bookings.new(ways.map(way => [way].list()), List.filled(ways.size, changes.size))
  for _ in 0..60 {
    pattern = rng.below(ways.size)
    if rng.below(4) == 0 {
      bookings.cancel(pattern, rng.below(bookings.counts[pattern] + 1))
    }

    count = rng.below(5)
    var counts = copy bookings.counts, demands = List<Demand>()
    counts[pattern] += count
    for index, way in ways {
      demands.append(way.map(candidates => Demand { candidates, count: counts[index] }))
    }

    fits = matching.fill(demands, List.filled(changes.size, false)) is not none
    if not fits { counts[pattern] -= count }
    expect bookings.book(pattern, count) == fits
    expect bookings.counts == counts
  }
}
