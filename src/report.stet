// The board's detailed report: one HTML page that loads nothing from elsewhere.
import markup
import time
import ./animals { Animal }
import ./geo { Fix, Point }
import ./movement { Herd, Movement }
import ./pace { Pace, track_pace }
import ./places { Place, nearest_spot }
import ./policy { Policy }
import ./register { Fitting, When }
import ./route_map
import ./sharing { Decision }
import ./summary { Summary }
import ./tracks { Stop, Track }
import ./visits { Visit }

const style: Html = embed "report_style.html"

pub type Release = decided(Policy, Decision) | no_policy(reason: Text)

// `places` is none if they weren't asked for.
pub fn render(summary: Summary, places: List<Place>?, release: Release, now: Moment) -> Html {
  herd = summary.herd.map(name => "{name} herd, ") else ""
  title = "Caribou season summary, {herd}{summary.season.first} to {summary.season.last}"
  """
    <!doctype html>
    <html lang="en">
    <head><meta charset="utf-8"><title>{title}</title>{style}</head>
    <body>
    <p class="confidential">For the board only. This report has exact and recent locations.</p>
    <h1>{title}</h1>
    <p>Made on {minute_text(now)}. All dates and times are UTC. Collars report late, so the last few
    days may be incomplete.</p>
    <h2>Public map</h2>
    <p>{release_text(release)}</p>{unmatched_names(release, places)}
    {herds_section(summary, places)}{visits_section(summary.animals, places)}
    {stops_section(summary.tracks)}
    {rides_section(summary.tracks)}
    {animals_section(summary.tracks)}
    {register_section(summary)}
    </body>
    </html>
    """
}

fn release_text(release: Release) -> Text {
  match release {
    :no_policy(reason) => "None was written, because there's no current sharing policy: {reason}"
    :decided(policy, decision) => """
      Sharing policy {policy.version} allows {decision.shown.size.with_noun("square", "squares")},
      after a delay of {policy.delay_days.with_noun("day", "days")}.
      It withholds {decision.protected_count} for protected ground,
      and {decision.too_few_count} more for having fewer animals than {policy.min_animals}.
      """
  }
}

fn unmatched_names(release: Release, places: List<Place>?) -> Html {
  :decided(policy, _) = release else return ""
  known = Set.of((places else return "").map(place => place.name))
  unmatched = Set.of(policy.public_places).keys().filter(name => not known.has(name))
  if unmatched.is_empty() { return "" }

  // The quotes show any space at a name's end.
  items: List<Html> = unmatched.map(name => "<li><q>{name}</q></li>")
  "<p>These names in the policy's public places match no place, and were ignored:</p><ul>{items}</ul>"
}

fn minute_text(moment: Moment) -> Text {
  clock = time.time_of_day(moment)
  "{time.date(moment)} {clock.hour.zero_pad(2)}:{clock.minute.zero_pad(2)}"
}

type Row = List<Text>

fn row_html(row: Row) -> Html {
  cells: List<Html> = row.map(cell => "<td>{cell}</td>")
  "<tr>{cells}</tr>\n"
}

fn table_html(headings: Row, rows: [Row]) -> Html {
  if rows.is_empty() { return "<p>None.</p>" }
  cells: List<Html> = headings.map(heading => "<th>{heading}</th>")
  "<table><tr>{cells}</tr>\n{rows.map(row_html)}</table>"
}

const pace_headings: Row = ["Travel, km a day", "Net movement, km a day"]

fn pace_cells(pace: Pace?) -> Row {
  known = pace else return ["–", "–"]
  net = known.net().to_fixed(1)
  [known.travel.to_fixed(1), if net == "0.0" { net } else { "{net} {known.heading()}" }]
}

fn nearest_spot_text(center: Point, places: [Place]) -> Text {
  spot = nearest_spot(places, center) else return "–"
  km = spot.points[0].km_to(center).to_fixed(0)
  if km == "0" { return "at {spot.name}" }
  "{km} km {geo.compass_point(spot.points[0].bearing_to(center))} of {spot.name}"
}

fn movement_row(period: Str, moved: Movement, places: List<Place>?) -> Row {
  var row: Row = [period, "{moved.animal_count}", moved.center.describe(places: 2)]
  row += pace_cells(moved.pace)
  if places is some(known) { row.push(nearest_spot_text(moved.center, known)) }
  row
}

fn herd_html(herd: Herd, animals: [Animal], places: List<Place>?) -> Html {
  var rows = herd.weeks.map(week => movement_row("Week of {week.start}", week.movement, places))
  rows.push(movement_row("Whole season", herd.whole_season, places))
  var headings: Row = ["Period", "Animals", "Center"]
  headings += pace_headings
  if places is not none { headings.push("Nearest spot") }
  routes = route_map.draw(animals.filter(animal => animal.herd == herd.name), places else [])
  "<h3>{herd.name}</h3>{routes}{table_html(headings, rows)}"
}

fn herds_section(summary: Summary, places: List<Place>?) -> Html {
  herds = movement.herds(summary.animals, summary.season)
  if herds.is_empty() {
    return "<h2>Herds</h2><p>No animal has a usable position in this season.</p>"
  }

  """
    <h2>Herds</h2>
    <p>Each animal counts equally. Travel follows one position a day. Net movement is the straight
    line from start to end, so animals that go opposite ways cancel out.</p>
    {herds.map(herd => herd_html(herd, summary.animals, places))}
    """
}

fn visit_row(visit: Visit) -> Row {
  // Adding up shares can leave an exact half just short, and it would then round down.
  percent = 100.0 * visit.time_share + 1e-9
  [
    visit.place,
    visit.herd,
    "{visit.visitor_count} of {visit.animal_count}",
    "{visit.first}",
    visit.half_by.map(day => "{day}") else "–",
    "{visit.last}",
    "{percent.to_fixed(1)}%",
  ]
}

fn visits_section(animals: [Animal], places: List<Place>?) -> Html {
  known = places else return ""
  headings: Row = ["Place", "Herd", "Animals", "First", "Half by", "Last", "Time there"]
  """
    <h2>Places reached</h2>
    <p>An animal is at a place on a day when its position nearest noon is close to it, or when it passed
    close by on the way to that position. Each of the herd's animals counts equally.</p>
    {table_html(headings, visits.find(animals, known).map(visit_row))}
    """
}

fn stop_row(fitting: Fitting, stop: Stop) -> Row {
  [
    fitting.animal,
    fitting.collar,
    minute_text(stop.since.time),
    stop.since.point.describe(places: 4),
    minute_text(stop.last_heard.time),
    stop.since.point.km_to(stop.last_heard.point).to_fixed(1),
  ]
}

fn stops_section(tracks: [Track]) -> Html {
  headings: Row = ["Animal", "Collar", "Still since", "Place", "Last heard", "Moved since, km"]
  rows = tracks.filter_map(track => track.stop.map(stop => stop_row(track.fitting, stop)))
  """
    <h2>Collars lying still</h2>
    <p>The collar may have dropped off, or the animal may have died. Nothing that it sent after it
    stopped is counted as movement.</p>
    {table_html(headings, rows)}
    """
}

fn ride_row(fitting: Fitting, start: Fix) -> Row {
  [fitting.animal, fitting.collar, minute_text(start.time), start.point.describe(places: 4)]
}

fn rides_section(tracks: [Track]) -> Html {
  rows =
    tracks.filter_map(track => track.carried_after.map(start => ride_row(track.fitting, start)))
  """
    <h2>Collars carried</h2>
    <p>The collar went further from one day to the next than a caribou can. Nothing that it sent after
    the time shown is counted as movement.</p>
    {table_html(["Animal", "Collar", "Carried after", "Place"], rows)}
    """
}

fn track_row(track: Track) -> Row {
  last =
    track.moving.last().map(fix => "{fix.point.describe(places: 4)} on {minute_text(fix.time)}")
  row: Row = [
    track.fitting.animal,
    track.fitting.herd,
    track.fitting.collar,
    "{track.moving.size}",
    "{track.jump_count}",
    "{track.still_count}",
    last else "none",
  ]
  row + pace_cells(track_pace(track.moving))
}

fn animals_section(tracks: [Track]) -> Html {
  headings: Row = [
    "Animal", "Herd", "Collar", "Positions used", "Jumps removed", "After stopping",
    "Last position used",
  ]
  "<h2>Animals</h2>{table_html(headings + pace_headings, tracks.map(track_row))}"
}

fn when_text(when: When) -> Text {
  match when {
    :at(moment) => minute_text(moment)
    :on(date) => "{date}"
  }
}

fn entry_row(entry: Fitting) -> Row {
  removed = entry.removed.map(when_text) else "not recorded"
  [entry.collar, entry.animal, when_text(entry.fitted), removed]
}

fn register_section(summary: Summary) -> Html {
  unassigned: List<Row> =
    summary.unassigned.map(each => [each.collar, "{each.unworn}", "{each.disputed}"])
  """
    <h2>Register entries to correct</h2>
    <p>These put one collar on two animals at once, or two collars on one animal, or say that a collar
    was removed before it was fitted. Their positions aren't used until that's corrected.</p>
    {table_html(["Collar", "Animal", "Worn from", "Until"], summary.to_correct.map(entry_row))}
    <h2>Positions given to no animal</h2>
    {table_html(["Collar", "While not fitted", "Under an entry to correct"], unassigned)}
    <p>Readings that had no usable coordinates, in or around the season: {summary.failed_fixes}.</p>
    """
}
