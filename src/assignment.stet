// A matching of the greatest total gain, by the Hungarian method. The one in lib/graph needs a cell
// for every pair, which is too many for a hundred thousand folders.
//
// Bidders join one at a time. Each prize has a price and each bidder a profit, which together are
// at least the gain of any bid between them, and exactly that for a bid that has won. A newcomer
// looks for the chain of displacements that costs the least profit, by Dijkstra's algorithm.

pub data Bid { prize: Size, gain: Size }

// Returns each bidder's prize, if it gets one. No prize is given twice.
pub fn best(bids: [List<Bid>], prize_count: Size) -> List<Size?> {
  var market = Market {
    bids,
    won: List<Size?>.filled(bids.size, none),
    profits: List.filled(bids.size, 0),
    owners: List<Size?>.filled(prize_count, none),
    prices: List.filled(prize_count, 0),
  }

  for bidder in 0..bids.size { market.admit(bidder) }
  market.won
}

type Market {
  bids: [List<Bid>],
  won: List<Size?>,
  profits: List<Int>,
  owners: List<Size?>,
  prices: List<Int>,
}

// The cheapest known way to a prize that has an owner: who would take it, and the loss so far.
data Route { loss: Int, bidder: Size }

// A chain ends with a bidder that takes a free prize, or that goes without.
data Ending { loss: Int, bidder: Size, prize: Size? }

type Search {
  routes: Map<Size, Route> = Map(),
  frontier: Heap<(Int, Size)> = Heap(),
  ending: Ending,
}

fn Market.admit(edit self, newcomer: Size) {
  for bid in @bids[newcomer] {
    @profits[newcomer] = max(@profits[newcomer], bid.gain - @prices[bid.prize])
  }

  var search = Search { ending: Ending { loss: @profits[newcomer], bidder: newcomer, prize: none } }
  @explore(newcomer, 0, edit search)
  while search.frontier.pop((a, b) => a < b) is some((loss, prize)) and loss < search.ending.loss {
    if loss == search.routes[prize].loss { @explore(@owner(prize), loss, edit search) }
  }

  @profits[newcomer] -= search.ending.loss
  for prize, route in search.routes {
    rise = max(search.ending.loss - route.loss, 0)
    @prices[prize] += rise
    @profits[@owner(prize)] -= rise
  }

  var bidder = search.ending.bidder, prize = search.ending.prize
  loop {
    if prize is some(taken) { @owners[taken] = bidder }
    given_up = replace(edit @won[bidder], prize) else return
    (bidder, prize) = (search.routes[given_up].bidder, some(given_up))
  }
}

fn Market.owner(self, prize: Size) -> Size {
  @owners[prize] else panic("a route leads to a free prize")
}

// Considers what a bidder could do once it's displaced, which has cost `loss_so_far`.
fn Market.explore(self, bidder: Size, loss_so_far: Int, edit search: Search) {
  loss_without = loss_so_far + @profits[bidder]
  if loss_without < search.ending.loss {
    search.ending = Ending { loss: loss_without, bidder, prize: none }
  }

  for bid in @bids[bidder] {
    loss = loss_without + @prices[bid.prize] - bid.gain
    if loss >= search.ending.loss { continue }
    if @owners[bid.prize] is none {
      search.ending = Ending { loss, bidder, prize: bid.prize }
    } else if search.routes.get(bid.prize) is not some(known) or loss < known.loss {
      search.routes[bid.prize] = Route { loss, bidder }
      search.frontier.push((loss, bid.prize), (a, b) => a < b)
    }
  }
}
