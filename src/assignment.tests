import random

// Tries every way to give out the prizes that aren't taken.
fn greatest_total(bids: [List<Bid>], taken: List<Size>) -> Int {
  [first, ..] = bids else return 0
  var greatest = greatest_total(bids[1..], taken)
  for bid in first {
    if taken.has(bid.prize) { continue }
    greatest = max(greatest, bid.gain + greatest_total(bids[1..], taken + [bid.prize]))
  }

  greatest
}

test "the largest gain gives way to two that add up to more" {
  bids: List<List<Bid>> = [
    [Bid { prize: 0, gain: 10 }, Bid { prize: 1, gain: 9 }],
    [Bid { prize: 0, gain: 9 }],
  ]
  expect best(bids, 2) == [some(1), some(0)]
}

test "no other matching has a greater total" (seed: u32) {
  var rng = random.new(seed), bids = List<List<Bid>>()
  for _ in 0..7 {
    var own = List<Bid>()
    for prize in 0..5 {
      if rng.below(2) == 0 { own.push(Bid { prize, gain: 1 + rng.below(9) }) }
    }

    bids.push(own)
  }

  var total = 0, given = Set<Size>()
  for bidder, won in best(bids, 5, budget: each(0, 10, orderly_budget)) {
    prize = won else continue
    expect given.add(prize)
    total += (bids[bidder].first_where(bid => bid.prize == prize) else panic("no such bid")).gain
  }

  expect total == greatest_total(bids, [])
}

// In these, most bidders have rivals, and a chain of displacements can be as long as the list.
type Crowd = scattered | rising | falling

fn Crowd.bids(self, count: Size, edit rng: random.Rng) -> List<List<Bid>> {
  List.filled_by(count, bidder => {
    if self is :scattered {
      return List.filled_by(4, _ => Bid { prize: rng.below(count), gain: 2 })
    }

    // It would rather have what the one before it needs.
    at = if self is :rising { bidder } else { count - 1 - bidder }
    wanted = if self is :rising { max(at - 1, 0) } else { min(at + 1, count - 1) }
    [Bid { prize: wanted, gain: 7 }, Bid { prize: at, gain: 6 }]
  })
}

test "a crowd of rivals is matched in seconds" {
  var rng = random.new(1)
  count = 100_000
  bids = each(Crowd.all).bids(count, edit rng)
  expect best(bids, count, budget: 100_000).count(won => won is not none) > count * 9 / 10
}
