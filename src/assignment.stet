// A matching of the greatest total gain, by the Hungarian method. The one in lib/graph needs a cell
// for every pair, which is too many for a hundred thousand folders.
//
// Bidders join one at a time. Each prize has a price and each bidder a profit, which together are
// at least the gain of any bid between them, and exactly that for a bid that has won. A newcomer
// looks for the chain of displacements that costs the least profit, by Dijkstra's algorithm.

import random

pub data Bid { prize: Size, gain: Size }

// How many steps may be taken while bidders join in order, which is a few seconds' work. A step is
// a look at a bid, or a comparison in a heap.
const orderly_budget = 600_000_000

// Returns each bidder's prize, if it gets one. No prize is given twice.
//
// At first bidders join in order, and a search tries the lowest of equally cheap prizes first. That
// can make each search cover all who came before. So once the budget is spent, the rest join in a
// shuffled order, and a search tries the nearest first. The total is as great either way, but ties
// fall differently, which can cost a plan a few operations.
pub fn best(bids: [List<Bid>], prize_count: Size, budget: Size = orderly_budget) -> List<Size?> {
  var market = Market {
    bids,
    won: List<Size?>.filled(bids.size, none),
    profits: List.filled(bids.size, 0),
    prizes: List.filled(prize_count, Prize {}),
  }

  var joined = 0
  while joined < bids.size and market.steps < budget {
    market.admit(joined)
    joined += 1
  }

  var rest = List.filled_by(bids.size - joined, at => joined + at), rng = random.new(0)
  rng.shuffle(edit rest)
  market.tries_nearest_first = true
  for bidder in rest { market.admit(bidder) }
  market.won
}

type Market {
  bids: [List<Bid>],
  won: List<Size?>,
  profits: List<Int>,
  prizes: List<Prize>,
  steps: Int = 0,
  tries_nearest_first: Bool = false,
}

// It only has a route during a search that has reached it.
type Prize { owner: Size? = none, price: Int = 0, route: Route? = none }

// The cheapest known way to a prize that has an owner: who would take it, and the loss so far.
data Route { loss: Int, bidder: Size }

// A chain ends with a bidder that takes a free prize, or that goes without.
data Ending { loss: Int, bidder: Size, prize: Size? }

type Search {
  reached: List<Size> = [],
  frontier: Heap<(Int, Int, Size)> = Heap(),  // a loss, a turn among its equals, and a prize
  ending: Ending,
}

fn Market.admit(edit self, newcomer: Size) {
  for bid in @bids[newcomer] {
    @profits[newcomer] = max(@profits[newcomer], bid.gain - @prizes[bid.prize].price)
  }

  var search = Search { ending: Ending { loss: @profits[newcomer], bidder: newcomer, prize: none } }
  @explore(newcomer, 0, edit search)
  while search.frontier.pop((a, b) => a < b) is some((loss, _, prize))
      and loss < search.ending.loss {
    @steps += 2 * search.frontier.size.bit_width()
    if loss == @route(prize).loss { @explore(@owner(prize), loss, edit search) }
  }

  @profits[newcomer] -= search.ending.loss
  for prize in search.reached {
    rise = max(search.ending.loss - @route(prize).loss, 0)
    @prizes[prize].price += rise
    @profits[@owner(prize)] -= rise
  }

  var bidder = search.ending.bidder, prize = search.ending.prize
  loop {
    if prize is some(taken) { @prizes[taken].owner = bidder }
    given_up = replace(edit @won[bidder], prize) else break
    (bidder, prize) = (@route(given_up).bidder, some(given_up))
  }

  for reached in search.reached { @prizes[reached].route = none }
}

fn Market.owner(self, prize: Size) -> Size {
  @prizes[prize].owner else panic("a route leads to a free prize")
}

fn Market.route(self, prize: Size) -> Route {
  @prizes[prize].route else panic("a chain has a prize that wasn't reached")
}

// Considers what a bidder could do once it's displaced, which has cost `loss_so_far`.
fn Market.explore(edit self, bidder: Size, loss_so_far: Int, edit search: Search) {
  loss_without = loss_so_far + @profits[bidder]
  if loss_without < search.ending.loss {
    search.ending = Ending { loss: loss_without, bidder, prize: none }
  }

  for bid in @bids[bidder] {
    @steps += 1
    edit prize = @prizes[bid.prize]
    loss = loss_without + prize.price - bid.gain
    if loss >= search.ending.loss { continue }
    if prize.owner is none {
      search.ending = Ending { loss, bidder, prize: bid.prize }
    } else if prize.route is not some(known) or loss < known.loss {
      if prize.route is none { search.reached.push(bid.prize) }
      prize.route = Route { loss, bidder }
      turn = if @tries_nearest_first { @steps } else { 0 }
      search.frontier.push((loss, turn, bid.prize), (a, b) => a < b)
    }
  }
}
