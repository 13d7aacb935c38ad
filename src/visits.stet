// Works out when each herd was at each place. As for travel, an animal has one fix a day, so a
// collar gains no weight by reporting more often.
import time { Date }
import ./geo { Fix }
import ./movement { daily }
import ./places { Place }
import ./tracks { Animal }
import ./vicinity { Vicinity }

// After a longer silence, nobody knows which way the animal went.
const longest_step: Duration = 72h

// The days on which an animal with this daily route was at a place.
fn days_at(route: [Fix], near: Vicinity) -> List<Date> {
  var days = List<Date>(), was_away = false
  for at, fix in route {
    is_near = near.has(fix.point)
    if is_near
        or (was_away
          and fix.time - route[at - 1].time <= longest_step
          and near.meets(route[at - 1].point, fix.point)) {
      days.push(time.date(fix.time))
    }

    was_away = not is_near
  }

  days
}

// All that one herd's animals spent at one place.
pub data Visit {
  place: Text,
  herd: Text,
  visitor_count: Int,
  animal_count: Int,
  first: Date,
  half_by: Date?,
  last: Date,
  time_share: F64,
}

// An animal that reached the place. Its share is of its days with a position.
data Visitor { first: Date, last: Date, time_share: F64 }

fn visitor(route: [Fix], near: Vicinity) -> Visitor? {
  days = days_at(route, near)
  Visitor {
    first: try days.first(),
    last: try days.last(),
    time_share: F64(days.size) / F64(route.size),
  }
}

fn visit(place: Str, near: Vicinity, herd: Str, routes: [List<Fix>]) -> Visit? {
  visitors = routes.filter_map(route => visitor(route, near))
  arrivals = visitors.map(each => each.first).sorted()
  Visit {
    place,
    herd,
    visitor_count: visitors.size,
    animal_count: routes.size,
    first: try arrivals.first(),
    half_by: arrivals.get(routes.size.ceil_div(2) - 1),
    last: try visitors.map(each => each.last).max(),
    time_share: visitors.sum(each => each.time_share) / F64(routes.size),
  }
}

// Returns a visit for each place and each herd that reached it, in the places' order and then by
// herd. Animals with no fixes aren't counted.
pub fn find(animals: [Animal], places: [Place]) -> List<Visit> {
  var herds = Map<Text, List<List<Fix>>>()
  for animal in animals.sorted_by(animal => animal.herd[..]) {
    if not animal.fixes.is_empty() {
      herds.get_or_insert(animal.herd, []).push(daily(animal.fixes))
    }
  }

  places.flat_map(place => {
    near = Vicinity(place)
    herds.filter_map((herd, routes) => visit(place.name, near, herd, routes))
  })
}
