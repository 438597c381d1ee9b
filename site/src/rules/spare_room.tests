import random { Rng }
import ./knapsack { Choice, Cost }

// Rows are hardest to choose among when they all gain about as much for their width.
fn any_bid(edit rng: Rng, spread: Int) -> Bid {
  width = rng.between(1, 20)
  profit = max(10 * width + rng.between(-spread, spread), 0)
  rows = if profit == 0 or rng.chance(0.5) { 1 } else { -1 }
  Bid { width, gain: Gain { profit, rows }, count: rng.between(1, 6) }
}

test "the best gain is that of the proved knapsack, and is within its bound" (seed: u32, room: u8) {
  var rng = random.new(seed), bids = Bids()
  spread = each(0, 5, 100)
  offered = List.filled_by(12, _ => any_bid(edit rng, spread))
  for bid in offered { bids.add(bid) }
  withdrawn = rng.between(0, offered.size)
  for bid in offered[..withdrawn] { bids.withdraw(bid) }

  standing = offered[withdrawn..]
  choices = standing.map(bid => Choice {
    width: bid.width,
    costs: List.filled_by(bid.count + 1, n => Cost {
      missed: -n * bid.gain.profit,
      upheaval: -n * bid.gain.rows,
    }),
  })

  var best = Gain {}
  for at, count in knapsack.cheapest(choices, room) {
    best = best.plus(standing[at].gain.times(count))
  }

  expect bids.best_gain(room, _ => true) == best and bids.most_gain(room) >= best
  expect bids.best_gain(room, gain => gain >= best) == best
  expect bids.best_gain(room, gain => gain > best) <= best
}

test "two narrow rows beat a wide one that gains more for its width" {
  var bids = Bids()
  bids.add(Bid { width: 7, gain: Gain { profit: 15 }, count: 1 })
  bids.add(Bid { width: 5, gain: Gain { profit: 10 }, count: 2 })
  expect bids.best_gain(10, _ => true) == Gain { profit: 20 } and bids.most_gain(10).profit == 21
}
