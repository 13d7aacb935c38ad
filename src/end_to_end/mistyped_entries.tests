// Tests what becomes of mistakes in the register.
import server/scenarios { Peers, run_command }
import ../samples { date }
import ./command {
  ahiak, beverly, counts_from, may, nothing_was_written, rows_of, section, with_services,
}
import ./fake_services { Entry, ExtraFields, Services, entry }

with scenarios
with Peers = Services {}

fn entry_with(extra: ExtraFields) -> Entry { Entry { ..entry("Beverly", "A", "A"), extra } }

test "an entry with an unknown field is refused, and the field is named" {
  with_services(() => {
    Peers.entries = [entry_with([("removal", `"2026-05-21T00:00:00Z"`)])]
    run = run_command(may)
    expect run.exit_code == 3 and run.stderr.contains("removal")
    expect nothing_was_written()

    Peers.entries = [entry_with([("removed", "null")])]
    expect counts_from(may) == ["31, 0, 0"]
  })
}

test "of several unknown fields, the first is named" {
  with_services(() => {
    Peers.entries += [
      Entry { ..entry("Beverly", "B", "B"), extra: [("sex", `"F"`), ("age", "4")] },
      Entry { ..entry("Beverly", "C", "C"), extra: [("notes", `"limps"`)] },
    ]
    run = run_command(may)
    expect run.exit_code == 3 and run.stderr.ends_with("entry 2 has the unknown field sex\n")
  })
}

const to_correct = "Register entries to correct"

test "an entry that was removed before it was fitted is listed" {
  with_services(() => {
    Peers.entries = [entry_with([("removed", `"2025-11-01T00:00:00Z"`)])]
    expect run_command(may).exit_code == 0
    expect rows_of(to_correct) == ["A | A | 2026-05-01 00:00 | 2025-11-01 00:00"]
    expect section(to_correct).contains("removed before it was fitted")
    expect rows_of("Positions given to no animal") == ["A | 31 | 0"]
  })
}

test "it's listed in any season, but only for its own herd" {
  with_services(() => {
    fitted = date("2024-04-02")
    Peers.entries += [
      Entry { ..entry("Ahiak", "B", "B"), fitted: :on(fitted), removed: :on(date("2024-04-01")) },
      Entry { ..entry("Ahiak", "C", "C"), fitted: :on(fitted), removed: :on(fitted) },
    ]
    expect run_command(each(may, ahiak)).exit_code == 0
    expect rows_of(to_correct) == ["B | B | 2024-04-02 | 2024-04-01"]
    expect run_command(beverly).exit_code == 0
    expect rows_of(to_correct).is_empty()
  })
}
