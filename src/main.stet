// caribou --from DATE --to DATE --report FILE --map FILE [--places] [--herd NAME]
//
// BOARD_URL and COLLARS_URL say where the two services are, and BOARD_TOKEN and COLLARS_TOKEN are
// their tokens.
import cli
import file_details
import io
import markup
import time
import ./board { Board, Current }
import ./collars { Collars }
import ./entries { needed_from }
import ./places { Place }
import ./public_map { PublicMap }
import ./register { Fitting }
import ./report
import ./season { Season, margin }
import ./sharing
import ./summary { Summary }
import ./visits

// The summary comes from the register and the positions that this run fetched. Those go back to the
// start of each track's fitting, so nothing that happened under it is too old to be seen.
spec fn is_fetched(summary: Summary) -> Bool {
  last Board.fittings returned fittings
    and last Collars.download(_, start, _) returned download
    and summary.is_from(fittings, download.positions)
    and every track in summary.tracks { start <= track.fitting.fitted.latest() }
}

claim before report.render(summary, _, _, _) { is_fetched(summary) }
claim before save_report(_, page) { last report.render returned rendered and page == rendered }

// A map is saved only if this run got the board's current policy, and that allows each square.
claim before save_map(_, map) {
  last Board.current_policy returned current
    and current.policy.valid_from <= current.now < current.policy.valid_until
    and last fetch_summary returned summary
    and is_fetched(summary)
    and map.season == summary.season
    and map.herd == summary.herd
    and sharing.are_shaded_by_use(map.squares, summary.animals, current.policy, current.now)
    and sharing.are_in_grid_order(map.squares)
    and every square in map.squares {
      sharing.may_show(square, summary.animals, current.policy, current.now)
    }
}

// The map's places are those that this run fetched and the current policy names, if it has any.
claim before save_map(_, map) {
  last Board.current_policy returned current
    and (every place in map.places { current.policy.public_places.has(place.name) })
    and (map.places.is_empty()
      or (last Board.places returned all
        and sharing.are_the_named(map.places, all, current.policy)))
}

// The squares are just those that were decided on, by a function that's given no places.
claim before save_map(_, map) {
  last sharing.decide returned decision and map.squares == decision.shown
}

// Places are reached only by the summary's animals, which have no fix that was set aside.
claim before visits.find(animals, _) {
  last fetch_summary returned summary and is_fetched(summary) and animals == summary.animals
}

claim never uses files except [is_same_file, is_saved_within, save_report, save_map]

// Summarizes a season of caribou movements.
data Options {
  first: time.Date,  // the season's first day, such as 2026-05-01
  last: time.Date,   // the season's last day
  report: cli.File,  // where to write the board's report, as HTML
  map: cli.File,     // where to write the public map, as SVG
  places: Bool,      // also fetch the board's places, and name them in the report and on the maps
  herd: Text?,       // cover only this herd, named exactly as in the register
} where first <= last, "--from is after --to"

Options is cli.Cli {
  first as "--from DATE", last as "--to DATE", herd as "--herd NAME"
}

table Problem | exit_code: u8 {
  bad_usage   | 2
  no_data     | 3
  no_policy   | 4
  not_saved   | 5
}

data Failure { problem: Problem, message: LogLine }

// Unlike `io.is_same_file`, this holds `first` open. Otherwise another run could replace it midway,
// and save `second` under the inode that it freed.
fn is_same_file(first: Path, second: Path) -> Bool {
  held = io.open(first) catch io.Error { reason: :missing, .. } { return false }
  io.stat(second) is some(other) and held.stat().is_same_file(other)
}

// Unlike `is_same_file`, this also compares files that don't exist yet. A save creates the file
// that a link leads to, so that's the one to compare.
fn is_saved_within(file: Path, place: Path) -> Bool {
  claim never uses files except [io.is_within, file_details.resolve_link]

  io.is_within(file_details.resolve_link(file), file_details.resolve_link(place))
}

// The report must never land where the public looks for the map.
fn check_outputs(report_file: Path, map_file: Path) {
  clash = (is_same_file(map_file, report_file) or is_saved_within(report_file, map_file)) catch e {
    fail Failure { problem: :not_saved, message: "can't save to {e}" }
  }

  if clash {
    fail Failure { problem: :bad_usage, message: "--report and --map must be different files" }
  }
}

fn check_herd(name: Str, fittings: [Fitting]) {
  claim succeeds == fittings.any(fitting => fitting.herd == name)

  herds = Set.of(fittings.map(fitting => fitting.herd))
  if herds.has(name) { return }

  var message: LogLine = "no entry in the register has the herd {name}"
  if herds.is_empty() { message.add(". It has no herds") }
  for at, herd in herds.keys().sorted() {
    message.add(if at == 0 { ". Its herds are: {herd}" } else { ", {herd}" })
  }

  fail Failure { problem: :bad_usage, message }
}

fn fetch_summary(
  board_server: Board,
  collar_service: Collars,
  season: Season,
  herd: Text?,
) -> Summary {
  claim if succeeds {
    is_fetched(result) and result.season == season and result.herd == herd
  }

  claim if succeeds and herd is some(name) {
    last Board.fittings returned entries and any entry in entries { entry.herd == name }
  }

  now = Clock.now()
  if season.start() > now {
    fail Failure { problem: :bad_usage, message: "the season hasn't started yet" }
  }

  fittings = board_server.fittings() catch e {
    fail Failure { problem: :no_data, message: "can't get the board's register: {e}" }
  }

  if herd is some(name) { check_herd(name, fittings) }

  download = collar_service.download(
    needed_from(fittings, season),
    min(season.end() + margin, now),
  ) catch e {
    fail Failure { problem: :no_data, message: "can't get positions from the collar service: {e}" }
  }

  Summary(season, fittings, download, herd)
}

fn fetch_places(board_server: Board) -> List<Place> {
  board_server.places() catch e {
    fail Failure { problem: :no_data, message: "can't get the board's places: {e}" }
  }
}

fn save_report(file: Path, page: Html) {
  claim never uses files except [io.save_private]
  claim before io.save_private(to, contents) { to == file and contents == page.text() }

  io.save_private(file, page.text()) catch e {
    fail Failure { problem: :not_saved, message: "can't save the report: {e}" }
  }

  Console.line("Wrote the board's report.")
}

fn save_map(file: Path, map: PublicMap) {
  claim never uses files except [io.save]
  claim before io.save(to, contents, _) { to == file and contents == map.svg().xml() }

  io.save(file, map.svg().xml()) catch e {
    fail Failure { problem: :not_saved, message: "can't save the public map: {e}" }
  }

  Console.print("Wrote the public map, with {map.squares.size.with_noun("square", "squares")}.")
}

fn run(options: Options) {
  claim before save_report(file, _) { file == options.report.path() }
  claim before save_map(file, _) { file == options.map.path() }
  claim before report.render(shown, _, _, _) { shown.herd == options.herd }
  claim before save_map(_, map) { map.herd == options.herd }
  claim if not options.places { Board.places never called }

  (report_file, map_file) = (options.report.path(), options.map.path())
  check_outputs(report_file, map_file)
  (board_server, collar_service) = (board.configured(), collars.configured()) catch e {
    fail Failure { problem: :bad_usage, message: "{e}" }
  }

  season = Season { first: options.first, last: options.last }
  summary = fetch_summary(board_server, collar_service, season, options.herd)
  all_places = if options.places { fetch_places(board_server) } else { none }

  // The policy is fetched last, since the board may change it during a long download.
  Current { policy, now } = board_server.current_policy() catch e {
    save_report(
      report_file,
      report.render(summary, all_places, :no_policy(e.operator_message()), Clock.now()),
    )
    fail Failure {
      problem: :no_policy,
      message: "no public map was written, because there's no current sharing policy: {e}",
    }
  }

  decision = sharing.decide(summary.animals, policy, now)
  save_report(report_file, report.render(summary, all_places, :decided(policy, decision), now))
  save_map(map_file, PublicMap {
    season,
    herd: summary.herd,
    cutoff: policy.cutoff(now),
    policy_version: policy.version,
    squares: decision.shown,
    places: sharing.public_places(all_places else [], policy),
  })
}

fn main() -> u8 {
  options = cli.read<Options>("caribou") catch e { return cli.report(e) }
  run(options) catch failure {
    return io.report(failure.problem.exit_code, "caribou: {failure.message}")
  }

  0
}
