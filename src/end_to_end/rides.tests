// Tests collars that are carried.
import server/scenarios { Peers, run_command }
import ./command { may, outputs, saved_report, section, square_count, with_services }
import ./fake_services { Reading, Services }
import ./studies { coarse_policy, fast_day, in_2026, wears_c1 }

with scenarios
with Peers = Services {}

fn fitted_in_may(take readings: List<Reading>) -> Services {
  Services { entries: [wears_c1("A", in_2026("05-01 00:00"))], readings, policy: coarse_policy() }
}

const ride_on_may_10 = "<td>A | C1 | 2026-05-10 12:00 | 64.912°N 96.2°W</td>"

test "a long ride isn't travel, and nor is what follows it" with Peers = fitted_in_may(fast_day()) {
  with_services(() => {
    expect run_command(may).exit_code == 0
    expect section("Animals")
      .contains("C1 | 229 | 515 | 0 | 64.912°N 96.2°W on 2026-05-10 12:00 | 10.7 |")
    expect section("Collars carried").contains(ride_on_may_10)

    // It walked through two squares, and one is protected.
    expect square_count() == 1
    expect saved_report().contains("withholds 1 for protected ground")
  })
}

test "what a stop sets aside after a ride stays under that heading"
    with Peers = fitted_in_may(fast_day(after: 0.0)) {
  with_services(() => {
    expect run_command(may).exit_code == 0
    expect section("Animals")
      .contains("C1 | 229 | 23 | 492 | 64.912°N 96.2°W on 2026-05-10 12:00 | 10.7 |")
    expect section("Collars lying still").contains("A | C1 | 2026-05-11 12:00 |")
    expect section("Collars carried").contains(ride_on_may_10)
  })
}

test "a day of 133 km isn't a ride" with Peers = fitted_in_may(fast_day(during: 0.05)) {
  with_services(() => {
    expect run_command(may).exit_code == 0
    expect section("Animals").contains("C1 | 744 | 0 | 0 |")
    expect section("Collars carried").contains("<p>None.</p>")
  })
}

test "a collar that lay still before its ride is only still"
    with Peers = fitted_in_may(fast_day(before: 0.0)) {
  with_services(() => {
    expect run_command(may).exit_code == 0
    expect section("Animals").contains("C1 | 0 | 0 | 744 |")
    expect section("Collars carried").contains("<p>None.</p>")
    expect section("Collars lying still").contains("A | C1 | 2026-05-01 00:00 |")
  })
}

test "a ride in May sets aside all of June" with Peers = fitted_in_may(fast_day()) {
  with_services(() => {
    expect run_command("--from 2026-06-01 --to 2026-06-30 {outputs}").exit_code == 0
    expect section("Animals").contains("C1 | 0 | 720 | 0 |")
    expect section("Collars carried").contains(ride_on_may_10)
    expect square_count() == 0
  })
}

test "an animal that the board restores after a ride has all its positions since" {
  with_services(() => {
    restored = in_2026("05-11 12:00")
    Peers.entries = [wears_c1("A", in_2026("05-01 00:00"), restored), wears_c1("A", restored)]
    Peers.readings = fast_day(after: each(0.004, -0.004))
    (last, count) = each(("05-31", 492), ("05-12", 36))
    expect run_command("--from 2026-05-01 --to 2026-{last} {outputs}").exit_code == 0
    expect section("Animals").contains("C1 | {count} | 0 | 0 |")

    // The board has accepted that the old entry loses these 70 hours.
    expect section("Animals").contains("C1 | 159 | 93 | 0 |")
    expect section("Collars carried").contains(ride_on_may_10)
  })
}
