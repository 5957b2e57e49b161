// Giving a route to each runner who hasn't picked one.
import random { Rng }
import ../share/course { Course }
import ../share/route { Route, fair_routes, race_length }
import ../share/seats { max_runners }

// `picks` and the result are in seat order.
pub fn deal(course: Course, picks: [Route?], edit rng: Rng) -> List<Route> {
  require picks.size <= max_runners, race_length(course) is not none
  claim result.size == picks.size
  claim every seat, pick in picks {
    if pick is some(picked) {
      result[seat] == picked
    } else {
      result[seat].is_fair(course) and every other in 0..picks.size {
        other == seat or result[other].order != result[seat].order
      }
    }
  }

  fair = fair_routes(course)
  var routes = List<Route>()
  for pick in picks {
    if pick is some(picked) {
      routes.push(picked)
      continue
    }

    free = fair.filter(route => {
      not picks.any(other => other?.order == route.order)
        and not routes.any(other => other.order == route.order)
    })

    routes.push(
      rng.choice(free) else panic("there's an order for every seat, and each has a fair route")
    )
  }

  routes
}
