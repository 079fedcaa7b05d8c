// Tells a route's visits to one square apart.
import ./maze { Place, Position }

pub data Step {
  number: Size,  // 0 at the start
  position: Position,
  visit: Size,   // how often the die has been on this square before
  visits: Size,  // how often it's there in the whole route
  leg: Size,     // a leg is a stretch that repeats no square, and the next begins where it would
}

pub fn steps_of(route: [Position]) -> List<Step> {
  claim result.map(step => step.position) == route

  claim separates_visits(result)

  var steps = List<Step>(), leg = 0
  for number, position in route {
    invariant every i in 0..number { steps[i].position == route[i] and steps[i].leg <= leg }
    invariant every i in 0..number { steps[i].visit < visits_to(route[i].place, route[..number]) }

    if steps.any(step => step.leg == leg and step.position.place == position.place) { leg += 1 }
    visit = visits_to(position.place, route[..number])
    steps.push(Step { number, position, visit, visits: visits_to(position.place, route), leg })
  }

  steps
}

fn visits_to(place: Place, route: [Position]) -> Size {
  route.count(position => position.place == place)
}

// Two visits to a square never have the same visit number, or the same leg.
spec fn separates_visits(steps: [Step]) -> Bool {
  every later in 0..steps.size {
    every earlier in 0..later {
      if steps[earlier].position.place == steps[later].position.place {
        steps[earlier].visit < steps[later].visit and steps[earlier].leg < steps[later].leg
      }
    }
  }
}
