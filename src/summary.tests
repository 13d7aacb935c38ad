import ./geo { Fix }
import ./samples { fitting, fix, may }

fn summarize(fittings: [Fitting], sent: [(Text, List<Fix>)]) -> Summary {
  Summary(may(), fittings, Download { positions: Map.of_pairs(copy sent) })
}

test "an open entry doesn't get the positions of a later wearer whose removal was recorded" {
  fittings = [fitting("C1", "A", 0), fitting("C1", "B", 20, 30)]
  summary = summarize(fittings, [("C1", [fix(5, 0.0), fix(25, 1.0), fix(40, 2.0)])])
  expect summary.animals.is_empty() and summary.tracks.is_empty()
  expect summary.disputed == fittings
  expect summary.unassigned == [Unassigned { collar: "C1", unworn: 0, disputed: 3 }]
}

// A world small enough that entries often meet, repeat and overlap.
type Name = Int where 0 <= it < 3
type Hour = Int where 0 <= it < 8
data Entry { collar: Name, animal: Name, from: Hour, hours: Hour? }
type Entries = List<Entry> where it.size <= 5

fn Entry.worn_hours(self) -> Set<Int> {
  var worn = Set<Int>()
  for hour in @from..=@from + (@hours else 99) { worn.add(hour) }
  worn
}

fn Entry.clashes_with(self, other: Entry) -> Bool {
  self != other
    and (@collar == other.collar or @animal == other.animal)
    and @worn_hours().has_any(other.worn_hours())
}

// Each collar is in a place of its own, so a fix shows which one sent it.
fn sent_by(collar: Int) -> List<Fix> { List.filled_by(16, hour => fix(hour, F64(collar))) }

test "each animal gets just what its collars sent while it wore them" (entries: Entries) {
  fittings = entries.map(entry => {
    removed = entry.hours.map(hours => entry.from + hours + 1)
    fitting("C{entry.collar}", "A{entry.animal}", entry.from, removed)
  })

  summary = summarize(fittings, List.filled_by(3, collar => ("C{collar}", sent_by(collar))))
  trusted = entries.filter(entry => not entries.any(other => entry.clashes_with(other)))
  for id in 0..3 {
    var expected = List<Fix>()
    for hour in 0..16 {
      worn = trusted.first_where(entry => entry.animal == id and entry.worn_hours().has(hour))
      if worn is some(entry) { expected.push(sent_by(entry.collar)[hour]) }
    }

    found = summary.animals.filter(animal => animal.id == "A{id}")
    expect found.flat_map(animal => animal.fixes) == expected
  }

  // Whatever no animal got is counted in the report.
  expect summary.animals.sum(animal => animal.fixes.size)
      + summary.unassigned.sum(collar => collar.unworn + collar.disputed)
    == 3 * 16
}
