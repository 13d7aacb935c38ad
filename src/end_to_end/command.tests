// Runs the real main on a simulated machine, and reads what it wrote. Each test begins on
// 2027-03-01 at 09:00 UTC.
import server/scenarios { peer_address, read_file, run_command }
import ../main
import ../read_back { cells_in, rows_in, section_in, with_bars }

pub fn with_services(scene: fn()) {
  settings: [Str] = [
    "BOARD_URL={peer_address("board")}",
    "BOARD_TOKEN=board-placeholder",
    "COLLARS_URL={peer_address("collars")}",
    "COLLARS_TOKEN=collars-placeholder",
  ]
  scenarios.run(main.main, autostart: false, settings: settings, scene)
}

// ## Command lines

pub const outputs = "--report report.html --map map.svg"
pub const february = "--from 2027-02-01 --to 2027-02-28 {outputs}"
pub const may = "--from 2026-05-01 --to 2026-05-31 {outputs}"
pub const may_with_places = "{may} --places"
pub const beverly = "{may} --herd Beverly"
pub const ahiak = "{may} --herd Ahiak"

// ## What the last run wrote

pub fn nothing_was_written() -> Bool {
  read_file("report.html") is none and read_file("map.svg") is none
}

pub fn saved_map() -> Text { read_file("map.svg") else panic("there's no map") }

pub fn square_count() -> Int { saved_map().count(`class="square"`) }

// It has bars between the cells of its tables.
pub fn saved_report() -> Text {
  with_bars(read_file("report.html") else panic("there's no report"))
}

pub fn section(heading: Str) -> Text { section_in(saved_report(), heading) }

pub fn rows_of(heading: Str) -> List<Text> { rows_in(section(heading)) }

// ## Runs that have to succeed

pub fn map_from(command: Str) -> Text {
  expect run_command(command).exit_code == 0
  saved_map()
}

// The travel and net movement of each week, and then of the season.
pub fn paces_from(command: Str) -> List<Text> {
  expect run_command(command).exit_code == 0
  cells_in(section("Herds")).map(row => row[3..5].join(", "))
}

// The positions used, the jumps removed and those after stopping, for each row of "Animals".
pub fn counts_from(command: Str) -> List<Text> {
  expect run_command(command).exit_code == 0
  cells_in(section("Animals")).map(row => row[3..6].join(", "))
}
