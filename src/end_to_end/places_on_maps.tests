// Tests which places each map has, and that they change nothing else.
import server/scenarios { Peers, run_command }
import ../read_back { all_of, cells_in, covered_by_names, is_readable, names_on }
import ./command { map_from, may, may_with_places, saved_report, section, with_services }
import ./fake_services { Place, Services, spot }
import ./studies { calving, camp, ford, river, three_walkers, walk_north }

with scenarios
with Peers = Services {}

fn iqaluit() -> Place { spot("ᐃᖃᓗᐃᑦ", 50, 63.75, -68.52) }
fn five_places() -> List<Place> { [camp(), ford(), river(), calving(), iqaluit()] }

test "the public map has only the places that the policy names"
    with Peers = three_walkers(five_places()) {
  with_services(() => {
    Peers.policy.public_places = ["River", "ᐃᖃᓗᐃᑦ", "Nowhere"]
    map = map_from(may_with_places)
    expect names_on(map) == ["ᐃᖃᓗᐃᑦ", "River"]
    expect map.count(`class="spot"`) == 1 and map.count("<polyline") == 1
    Peers.places = [iqaluit(), river()]
    expect map_from(may_with_places) == map and not map.contains("Nowhere")
  })
}

test "the report has every place in view, and the names that match none"
    with Peers = three_walkers(five_places()) {
  with_services(() => {
    Peers.policy.public_places = ["River", "ᐃᖃᓗᐃᑦ", "Nowhere", "Nowhere"]
    expect run_command(may).exit_code == 0
    routes = all_of(section("Herds"), "route", "points")
    expect names_on(section("Herds")).is_empty() and not saved_report().contains("Nowhere")

    expect run_command(may_with_places).exit_code == 0
    expect all_of(section("Herds"), "route", "points") == routes
    expect names_on(section("Herds")) == ["Camp", "Ford", "Calving", "River"]
    expect section("Public map").contains("<ul><li><q>Nowhere</q></li></ul>")
  })
}

test "with no public_places, or without --places, the public map has no places"
    with Peers = three_walkers(five_places()) {
  with_services(() => {
    plain = map_from(may)
    expect map_from(may_with_places) == plain
    Peers.policy.public_places = ["River", "ᐃᖃᓗᐃᑦ"]
    expect map_from(may) == plain
    Peers.policy.public_places = ["river", "River ", "Riv", ""]
    expect map_from(may_with_places) == plain
  })
}

test "a public place is drawn even on protected ground" with Peers = three_walkers() {
  with_services(() => {
    Peers.places = [spot("Narrows", 0, 64.65, -96.85)]
    Peers.policy.public_places = ["Narrows"]
    expect names_on(map_from(may_with_places)) == ["Narrows"]
  })
}

// The figures that the report has even without places.
fn usual_figures() -> List<Text> {
  herd_cells = cells_in(section("Herds")).map(row => row[..5].join(" | "))
  herd_cells + [section("Public map"), section("Animals")]
}

test "places change no square or figure, and private ones leave no trace" (is_public: [Bool; 5])
    with Peers = three_walkers(five_places()) {
  with_services(() => {
    Peers.set_readings("A", walk_north("A", 62.0))
    public = List.filled_by(5, at => at).filter(at => is_public[at]).map(at => five_places()[at])
    Peers.policy.public_places = public.map(listed => listed.name)
    shades = all_of(map_from(may), "square", "fill")
    figures = usual_figures()

    map = map_from(may_with_places)
    expect all_of(map, "square", "fill") == shades and usual_figures() == figures
    Peers.places = public
    expect map_from(may_with_places) == map
  })
}

fn rectangle(name: Str, south: F64, north: F64, west: F64, east: F64) -> Place {
  Place { name, kind: "area", points: [(south, west), (south, east), (north, east), (north, west)] }
}

test "areas that surround a map have names that can be read" {
  with_services(() => {
    Peers.policy.public_places = ["Kivalliq", "Beverly range", "Nunavut"]
    Peers.places = [
      rectangle("Kivalliq", 60.0, 67.0, -102.0, -88.0),
      rectangle("Beverly range", 58.0, 68.0, -110.0, -90.0),
    ]
    if each(false, true) {
      Peers.places.push(rectangle("Nunavut", 56.0, 80.0, -120.0, -60.0))
    }

    for map in [map_from(may_with_places), section("Herds")] {
      names = covered_by_names(map, name => 0.6 * F64(name.size))
      expect names.size == Peers.places.size
      expect names.all(name => is_readable(name, names))
    }
  })
}
