// caribou --from DATE --to DATE --report FILE
//
// BOARD_URL and COLLARS_URL say where the two services are, and BOARD_TOKEN and COLLARS_TOKEN are
// their tokens.
import cli
import io
import markup
import time
import ./board { Board }
import ./collars { Collars }
import ./report
import ./season { Season }
import ./summary { Summary }

// Summarizes a season of caribou movements.
data Options {
  first: time.Date,  // the season's first day, such as 2026-05-01
  last: time.Date,   // the season's last day
  report: cli.File,  // where to write the board's report, as HTML
} where first <= last, "--from is after --to"

Options is cli.Cli { first as "--from DATE", last as "--to DATE" }

table Problem | exit_code: u8 {
  bad_usage   | 2
  no_data     | 3
  not_saved   | 5
}

data Failure { problem: Problem, message: LogLine }

// Positions from this long before and after the season reveal the jumps and stops at its edges.
const margin: Duration = 24h * 7

fn fetch_summary(board_server: Board, collar_service: Collars, season: Season) -> Summary {
  now = Clock.now()
  if season.start() > now {
    fail Failure { problem: :bad_usage, message: "the season hasn't started yet" }
  }

  fittings = board_server.fittings() catch e {
    fail Failure { problem: :no_data, message: "can't get the board's register: {e}" }
  }

  download = collar_service.download(
    season.start() - margin,
    min(season.end() + margin, now),
  ) catch e {
    fail Failure { problem: :no_data, message: "can't get positions from the collar service: {e}" }
  }

  Summary(season, fittings, download)
}

fn save_report(file: Path, page: Html) {
  io.save_private(file, page.text()) catch e {
    fail Failure { problem: :not_saved, message: "can't save the report: {e}" }
  }
}

fn run(options: Options) {
  (board_server, collar_service) = (board.configured(), collars.configured()) catch e {
    fail Failure { problem: :bad_usage, message: "{e}" }
  }

  season = Season { first: options.first, last: options.last }
  summary = fetch_summary(board_server, collar_service, season)
  save_report(options.report.path(), report.render(summary, Clock.now()))
  Console.line("Wrote the board's report to {options.report}.")
}

fn main() -> u8 {
  options = cli.read<Options>("caribou") catch e { return cli.report(e) }
  run(options) catch failure {
    return io.report(failure.problem.exit_code, "caribou: {failure.message}")
  }

  0
}
