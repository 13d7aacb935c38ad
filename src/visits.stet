// Works out when each herd was at each place. As for travel, an animal has one fix a day, so a
// collar gains no weight by reporting more often.
import time { Date }
import ./animals { Animal }
import ./daily_route { DailyRoute }
import ./geo { Fix }
import ./places { Place }
import ./vicinity { Vicinity }

// After a longer silence, nobody knows which way the animal went.
const longest_step: Duration = 72h

// The day of `route[at]`, if an animal with this daily route was at the place then.
fn day_there(route: [Fix], at: Int, near: Vicinity) -> Date? {
  require 0 <= at < route.size
  claim if result is some(day) { day == time.date(route[at].time) }
  claim if near.has(route[at].point) {
    result is not none
  } else if at == 0 or route[at].time - route[at - 1].time > 72h or near.has(route[at - 1].point) {
    result is none
  } else {
    (result is not none) == near.meets(route[at - 1].point, route[at].point)
  }

  fix = route[at]
  is_there = near.has(fix.point) or (at > 0 and passes_by(route[at - 1], fix, near))
  if is_there { time.date(fix.time) } else { none }
}

fn passes_by(from: Fix, to: Fix, near: Vicinity) -> Bool {
  to.time - from.time <= longest_step
    and near.meets(from.point, to.point)
    and not near.has(from.point)
}

fn days_at(route: [Fix], near: Vicinity) -> List<Date> {
  claim every day in result {
    any fix in route { day == time.date(fix.time) }
  }

  var days = List<Date>()
  for at in 0..route.size {
    if day_there(route, at, near) is some(day) { days.push(day) }
  }

  days
}

// All that one herd's animals spent at one place.
pub data Visit {
  place: Text,
  herd: Text,
  visitor_count: Int,
  animal_count: Int,
  first: Date,
  half_by: Date?,
  last: Date,
  time_share: F64,
}

// An animal that reached the place. Its share is of its days with a position.
data Visitor { first: Date, last: Date, time_share: F64 }

fn visitor(route: DailyRoute, near: Vicinity) -> Visitor? {
  days = route.stretches().flat_map(stretch => days_at(stretch, near))
  Visitor {
    first: try days.first(),
    last: try days.last(),
    time_share: F64(days.size) / F64(route.days.size),
  }
}

fn visit(place: Str, near: Vicinity, herd: Str, routes: [DailyRoute]) -> Visit? {
  visitors = routes.filter_map(route => visitor(route, near))
  arrivals = visitors.map(each => each.first).sorted()
  Visit {
    place,
    herd,
    visitor_count: visitors.size,
    animal_count: routes.size,
    first: try arrivals.first(),
    half_by: arrivals.get(routes.size.ceil_div(2) - 1),
    last: try visitors.map(each => each.last).max(),
    time_share: visitors.sum(each => each.time_share) / F64(routes.size),
  }
}

// Returns a visit for each place and each herd that reached it, in the places' order and then by
// herd. Animals with no fixes aren't counted.
pub fn find(animals: [Animal], places: [Place]) -> List<Visit> {
  var herds = Map<Text, List<DailyRoute>>()
  for animal in animals.sorted_by(animal => animal.herd[..]) {
    if not animal.fixes.is_empty() {
      herds.get_or_insert(animal.herd, []).push(DailyRoute(animal))
    }
  }

  places.flat_map(place => {
    near = Vicinity(place)
    herds.filter_map((herd, routes) => visit(place.name, near, herd, routes))
  })
}
