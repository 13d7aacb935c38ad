// Tests a whole run, its options and how it saves its files. end_to_end/ has the tests of whole
// runs for each other subject, and their helpers.
import file_details
import tasks
import server/scenarios { CommandResult, Peers, read_file, run_command, write_file }
import ./end_to_end/command { february, may, outputs, saved_map, saved_report, with_services }
import ./end_to_end/fake_services { Services }
import ./end_to_end/studies { february_pair }

with scenarios
with Peers = february_pair()

test "the report has every page of positions, under the animals that wore the collars" {
  with_services(() => {
    expect run_command(february) == CommandResult {
      stdout: "Wrote the board's report.\nWrote the public map, with 2 squares.\n",
    }

    expect saved_report().contains("Whole season | 2 | 65.4°N 96.1°W | 11.1 | 11.1 N")
    expect saved_report()
      .contains("BV-1 | Beverly | C1 | 28 | 0 | 0 | 66.75°N 96.1°W on 2027-02-28")
    expect not saved_report().contains("BV-0")
  })
}

// ## Options and settings

test "a season that's backward or hasn't started is refused" {
  with_services(() => {
    dates = each("--from 2027-02-02 --to 2027-02-01", "--from 2027-03-02 --to 2027-04-01")
    expect run_command("{dates} {outputs}").exit_code == 2
  })
}

test "the longest season that dates allow works" {
  with_services(() => {
    expect run_command("--from 0000-01-01 --to 9999-12-31 {outputs}").exit_code == 0
  })
}

test "a missing setting is named" {
  scenarios.run(main, autostart: false, () => {
    run = run_command(february)
    expect run.exit_code == 2 and run.stderr.contains("BOARD_URL")
  })
}

// ## Saving the files

test "the report can't be written in the map's place" {
  with_services(() => {
    run = run_command("--from 2027-02-01 --to 2027-02-28 --report out --map {each("out", "./out")}")
    expect run.exit_code == 2 and read_file("out") is none
  })
}

fn link(name: Str, target: Str) {
  file_details.make_symlink_below(io.Folder.open_to_edit("."), at: name, to: target)
}

test "the report can't get there through links either, even before there's a file" {
  with_services(() => {
    links = each<List<(Str, Str)>>(
      [("report.html", "map.svg")],
      [("map.svg", "report.html")],
      [("report.html", "out"), ("map.svg", "out")],
      [("map.svg", "next"), ("next", "report.html")],
    )
    for (name, target) in links { link(name, target) }
    Peers.is_policy_blank = each(false, true)
    expect run_command(february).exit_code == 2
    expect io.stat("map.svg") is none and io.stat("report.html") is none
  })
}

test "links to two new files work" {
  with_services(() => {
    link("report.html", "private")
    link("map.svg", "public")
    expect run_command(february).exit_code == 0
    expect read_file("public") is some(map) and map.starts_with("<svg")
    expect read_file("private") is some(page) and page.contains("BV-1")
  })
}

test "a report that can't be saved is reported, and no map is written" with Peers = Services {} {
  with_services(() => {
    run = run_command(may.replace("report.html", "missing/report.html"))
    expect run.exit_code == 5 and run.stderr.contains("can't save the report")
    expect read_file("map.svg") is none
  })
}

test "a map that can't be saved is reported" {
  with_services(() => {
    run = run_command(february.replace("map.svg", "missing/map.svg"))
    expect run.exit_code == 5 and run.stderr.contains("can't save the public map")
  })
}

test "whatever fails, the map is the old one or the whole new one" {
  with_services(() => {
    expect run_command(february).exit_code == 0
    whole = saved_map()
    write_file("map.svg", "old")
    run = simulate(() => run_command(february))
    expect saved_map() == whole or (saved_map() == "old" and run.exit_code != 0)
  })
}

test "two runs at once leave a whole map" {
  with_services(() => {
    expect run_command(february).exit_code == 0
    whole = saved_map()
    write_file("map.svg", "old")
    runs = simulate(only: [], () => tasks.map_index(2, _ => run_command(february)))
    expect runs.all(run => run.exit_code == 0) and saved_map() == whole
  })
}
