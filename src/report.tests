import ./collars { Download }
import ./geo { Fix }
import ./read_back { cells_in, route_lines, with_bars }
import ./samples { fitting, fix, hour, may, place, point }

fn report_of(fittings: [Fitting], sent_by_c1: [Fix]) -> Text {
  download = Download { positions: Map.of_pairs([("C1", copy sent_by_c1)]) }
  page = render(Summary(may(), fittings, download), none, :no_policy("it expired"), hour(800))
  with_bars(page.text())
}

test "the report shows the herd, the animal, its jump and where its collar lies" {
  walk = [fix(12, 0.0), fix(20, 800.0), fix(36, 11.1195)]
  page =
    report_of([fitting("C1", "A", 0)], walk + [fix(60, 22.239), fix(99, 22.239), fix(140, 22.239)])
  expect page.contains("Week of 2026-05-01 | 1 | 64.05°N 96.1°W | 11.1 | 11.1 N")
  expect page.contains("A | Beverly | C1 | 2 | 1 | 3 | 64.1°N 96.1°W on 2026-05-02 12:00 | 11.1 |")
  expect page.contains("A | C1 | 2026-05-03 12:00 | 64.2°N 96.1°W | 2026-05-06 20:00 | 0.0")
}

test "the report lists the entries to correct" {
  page = report_of([fitting("C1", "A", 0), fitting("C1", "B", 24)], [fix(30, 0.0)])
  expect page.contains("No animal has a usable position")
  expect page.contains("C1 | A | 2026-05-01 00:00 | not recorded")
  expect page.contains("C1 | 0 | 1")
}

test "a name can't put markup in the report" {
  expect not report_of([fitting("C1", "<script>", 0)], []).contains("<script>")
}

test "an entry to correct has its dates as the register gives them" {
  dated = Fitting { ..fitting("C1", "A", 0), fitted: :on(samples.date("2026-05-10")) }
  expect report_of([dated, fitting("C1", "B", 24)], []).contains("A | 2026-05-10 | not recorded")
}

test "carried collars follow the still ones, by animal and then by date" {
  fittings = [fitting("C1", "A", 96), fitting("C1", "B", 0, 48), fitting("C1", "A", 48, 96)]
  page = report_of(fittings, List.filled_by(144, hours => fix(hours, 11.1195 * F64(hours))))
  sections = page.split_text("<h2>").list()
  at = sections.find_where(section => section.starts_with("Collars carried"))
    else panic("it's missing")
  expect sections[at - 1].starts_with("Collars lying still")
  expect sections[at].contains("""
    <table><tr><th>Animal</th><th>Collar</th><th>Carried after</th><th>Place</th></tr>
    <tr><td>A | C1 | 2026-05-03 12:00 | 70°N 96.1°W</td></tr>
    <tr><td>A | C1 | 2026-05-05 12:00 | 74.8°N 96.1°W</td></tr>
    <tr><td>B | C1 | 2026-05-01 12:00 | 65.2°N 96.1°W</td></tr>
    </table>
    """)
}

test "time there is rounded as its exact fraction is" {
  (days_there, days) = (each(1..=80), each(80, 400))
  day = samples.date("2026-05-01")
  visit = Visit {
    place: "Camp",
    herd: "Beverly",
    visitor_count: 1,
    animal_count: 1,
    first: day,
    half_by: day,
    last: day,
    time_share: F64(days_there) / F64(days),
  }

  tenths = (2000 * days_there + days) / (2 * days)
  expect visit_row(visit)[6] == "{tenths / 10}.{tenths % 10}%"
}

test "a center is given as seen from the nearest spot, however near a line is" {
  known = [
    place("Arviat", :spot, 200.0, [(61.11, -94.06)]),
    place("Baker Lake", :spot, 0.0, [(64.32, -96.02)]),
    place("Thelon", :line, 0.0, [(64.59, -96.63), (64.0, -99.0)]),
  ]
  expect nearest_spot_text(point(64.59, -96.63), known) == "42 km NW of Baker Lake"
  expect nearest_spot_text(point(64.324, -96.02), known) == "at Baker Lake"
  expect nearest_spot_text(point(64.325, -96.02), known) == "1 km N of Baker Lake"

  // Across the pole, each is north of the other.
  expect nearest_spot_text(point(89.0, 83.98), known) == "2967 km N of Baker Lake"
}

test "the first name wins a tie for the nearest spot" {
  (lat, lon) = each((0.5, 0.0), (-0.5, 0.0), (0.0, 0.3), (0.0, -0.3))
  a = place("A", :spot, 0.0, [(64.0 + lat, -96.0 + lon)])
  b = place("B", :spot, 0.0, [(64.0 - lat, -96.0 - lon)])
  expect nearest_spot_text(point(64.0, -96.0), each([a, b], [b, a])).ends_with(" of A")
}

// ## Time in another herd

// One animal's entries, which follow each other. Some are too short to have a noon.
type SpellHours = Int where 1 <= it <= 120
data Spell { is_away: Bool, hours: SpellHours, is_second_collar: Bool }

test "a herd's paces, routes and places have just the steps that were all its own" (
  spells: [Spell; 6],
) {
  var fittings = List<Fitting>(), is_away = List<Bool>()
  for spell in spells {
    collar = if spell.is_second_collar { "C2" } else { "C1" }
    entry = fitting(collar, "A", is_away.size, is_away.size + spell.hours)
    fittings.push(if spell.is_away { Fitting { ..entry, herd: "Ahiak" } } else { entry })
    is_away.grow_by(spell.hours, spell.is_away)
  }

  // From noon to noon it goes 2 km, or 40 if it was away at all. Each step passes a spot.
  var sent: List<Fix> = [fix(12, 0.0)], spots = List<Place>(), km = 0.0
  for noon in 36..is_away.size by 24 {
    (name, step) = if is_away[noon - 24..=noon].has(true) { ("Away", 40.0) } else { ("Own", 2.0) }
    spots.push(Place { name, kind: :spot, near_km: 0.1, points: [fix(0, km + step / 2.0).point] })
    km += step
    sent.push(fix(noon, km))
  }

  download = Download { positions: Map.of_pairs([("C1", sent), ("C2", sent)]) }
  summary = Summary(may(), fittings.reversed(), download, "Beverly")
  own_steps = spots.count(spot => spot.name == "Own")

  herds = herds_section(summary, none).text()
  pace = if own_steps > 0 { "2.0, 2.0 N" } else { "–, –" }
  expect cells_in(herds).all(row => row[3..].join(", ") == pace)
  expect route_lines(herds).sum(positions => positions - 1) == own_steps

  reached = visits_section(summary.animals, spots).text()
  expect cells_in(reached).count(row => row[0] == "Own") == own_steps
    and not reached.contains("Away")
}
