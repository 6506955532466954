// What operations do to a path, if the system carries them out. This is only for claims. It knows
// nothing of layouts, plans or the rehearsal, and it's all that the proofs take a rename to mean.
import ./operations { Operation }
import ./tree { Route, route_of }

// Where whatever is at `route` ends after these operations. Returns none if it's removed.
pub spec fn follow(planned: [Operation], route: Route) -> Route? {
  latest = planned.last() else return route
  after(latest, follow(planned[..planned.size - 1], route))
}

pub spec fn after(operation: Operation, before: Route?) -> Route? {
  route = before else return none
  match operation {
    :make_folder(_, _) => route
    :remove_folder(path) => if route == route_of(path) { none } else { route }
    :move_item(from, to) | :move_folder(from, to) | :park(from, to) => {
      renamed(route, route_of(from), route_of(to))
    }
  }
}

// A rename takes along all that's below.
pub spec fn renamed(route: Route, from: Route, to: Route) -> Route {
  if from.is_prefix_of(route) { to + route[from.size..] } else { route }
}
