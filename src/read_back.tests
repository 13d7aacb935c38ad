// Reads the report's HTML and the maps' SVG back, for tests.
import ./pixels { Rectangle }

// ## Tags

// What follows each `marker`, up to the next.
pub fn after_each(markup: Str, marker: Str) -> List<Text> {
  markup.split_text(marker).list()[1..].map(rest => copy rest)
}

// The first attribute of this name in some markup.
pub fn attribute(tag: Str, name: Str) -> Text {
  (tag.cut_text(" {name}=\"").1 else panic("there's no such attribute")).cut('"').0
}

pub fn number_in(tag: Str, name: Str) -> F64 {
  attribute(tag, name).to_float() else panic("that's a number")
}

// One attribute of each thing of a class.
pub fn all_of(svg: Str, class: Str, name: Str) -> List<Text> {
  after_each(svg, "class=\"{class}\"").map(rest => attribute(rest, name))
}

// ## The report

// Puts " | " between a table's cells, so that a test can give several at once.
pub fn with_bars(html: Str) -> Text { html.replace("</td><td>", " | ") }

// The report from this heading to the next.
pub fn section_in(html: Str, heading: Str) -> Text {
  rest = html.cut_text("<h2>{heading}</h2>").1 else panic("there's no such section")
  rest.cut_text("<h2>").0
}

// Each table row but the headings, with bars between its cells.
pub fn rows_in(html: Str) -> List<Text> {
  after_each(with_bars(html), "<td>").map(row => copy row.cut('<').0)
}

// Each of those rows, as a list of its cells.
pub fn cells_in(html: Str) -> List<List<Text>> {
  rows_in(html).map(row => row.split_text(" | ").map(cell => copy cell))
}

// ## The maps

// The class of each thing that has one, in the order that they're drawn.
pub fn classes_on(svg: Str) -> List<Text> {
  after_each(svg, `class="`).map(rest => copy rest.cut('"').0)
}

// How many positions each line joins, on a route map with no places.
pub fn route_lines(svg: Str) -> List<Int> {
  after_each(svg, "<polyline").map(tag => Int(attribute(tag, "points").words().count()))
}

// The words beside each color in the public map's legend.
pub fn legend_on(svg: Str) -> List<Text> {
  after_each(svg, `width="18" height="18"`).map(rest => name_in(after_each(rest, "<text")[0]))
}

fn name_tags(svg: Str) -> List<Text> {
  group = svg.cut_text(`class="names"`).1 else return []
  after_each(group.cut_text("</g>").0, "<text")
}

fn name_in(tag: Str) -> Text { (tag.cut('>').1 else panic("a tag ends")).cut('<').0 }

// The names of the places on a map.
pub fn names_on(svg: Str) -> List<Text> { name_tags(svg).map(tag => name_in(tag)) }

// What each of those covers, given its width in ems.
pub fn covered_by_names(svg: Str, ems: fn(Str) -> F64) -> List<Rectangle> {
  name_tags(svg).map(tag => {
    (x, y, size) = (number_in(tag, "x"), number_in(tag, "y"), number_in(tag, "font-size"))
    width = ems(name_in(tag)) * size
    left = match attribute(tag, "text-anchor") {
      "start" => x
      "middle" => x - width / 2.0
      else => x - width
    }

    Rectangle { left, top: y - 0.93 * size, right: left + width, bottom: y + 0.23 * size }
  })
}

// It's inside the frame, and overlaps no name but itself.
pub fn is_readable(name: Rectangle, all: [Rectangle]) -> Bool {
  70.0 < name.left
    and name.right < 870.0
    and 0.0 < name.top
    and name.bottom < 600.0
    and all.count(other => other.overlaps(name)) == 1
}
