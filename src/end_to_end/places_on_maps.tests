// Tests which places each map has, and that they change nothing else.
import server/scenarios { Peers }
import ../read_back { covered_by_names, is_readable }
import ./command { map_from, may_with_places, section, with_services }
import ./fake_services { Place, Services }

with scenarios
with Peers = Services {}

fn rectangle(name: Str, south: F64, north: F64, west: F64, east: F64) -> Place {
  Place { name, kind: "area", points: [(south, west), (south, east), (north, east), (north, west)] }
}

test "areas that surround a map have names that can be read" {
  with_services(() => {
    Peers.policy.public_places = ["Kivalliq", "Beverly range", "Nunavut"]
    Peers.places = [
      rectangle("Kivalliq", 60.0, 67.0, -102.0, -88.0),
      rectangle("Beverly range", 58.0, 68.0, -110.0, -90.0),
    ]
    if each(false, true) {
      Peers.places.push(rectangle("Nunavut", 56.0, 80.0, -120.0, -60.0))
    }

    for map in [map_from(may_with_places), section("Herds")] {
      names = covered_by_names(map, name => 0.6 * F64(name.size))
      expect names.size == Peers.places.size
      expect names.all(name => is_readable(name, names))
    }
  })
}
