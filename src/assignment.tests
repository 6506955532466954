import random

// Tries every way to give out the prizes that aren't taken.
fn greatest_total(bids: [List<Bid>], taken: List<Size>) -> Int {
  [first, ..] = bids else return 0
  var greatest = greatest_total(bids[1..], taken)
  for bid in first {
    if taken.has(bid.prize) { continue }
    greatest = max(greatest, bid.gain + greatest_total(bids[1..], taken + [bid.prize]))
  }

  greatest
}

test "the largest gain gives way to two that add up to more" {
  bids: List<List<Bid>> = [
    [Bid { prize: 0, gain: 10 }, Bid { prize: 1, gain: 9 }],
    [Bid { prize: 0, gain: 9 }],
  ]
  expect best(bids, 2) == [some(1), some(0)]
}

test "no other matching has a greater total" (seed: u32) {
  var rng = random.new(seed), bids = List<List<Bid>>()
  for _ in 0..7 {
    var own = List<Bid>()
    for prize in 0..5 {
      if rng.below(2) == 0 { own.push(Bid { prize, gain: 1 + rng.below(9) }) }
    }

    bids.push(own)
  }

  var total = 0, given = Set<Size>()
  for bidder, won in best(bids, 5) {
    prize = won else continue
    expect given.add(prize)
    total += (bids[bidder].first_where(bid => bid.prize == prize) else panic("no such bid")).gain
  }

  expect total == greatest_total(bids, [])
}
