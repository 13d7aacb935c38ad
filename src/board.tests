import error
import ./samples { fitting, hour }

fn board() -> Board {
  Board { api: web.Client { site: web.site("https://board.example") } }
}

fn read_entry(fields: Str) -> List<Fitting> {
  body = `{"fittings": [{"collar": "C1", "herd": "Beverly", ` + fields + `}]}`
  with Http = web.FakeHttp { replies: [web.reply(200, body)] } { board().fittings() }
}

test "a fitting's times are exact, in any time zone" {
  expect read_entry(`"animal": "A", "fitted": "2026-05-01T09:00:00-05:00", "removed": null`)
    == [fitting("C1", "A", 14)]
}

test "bare dates leave out the days of fitting and removal, wherever that was" {
  expect read_entry(`"animal": "A", "fitted": "2026-05-01", "removed": "2026-05-11"`)
    == [fitting("C1", "A", 36, 240 - 14)]
}

test "a register with an unreadable entry is refused" {
  fields = each(
    `"animal": "A"`,
    `"animal": "A ", "fitted": "2026-05-01"`,
    `"animal": "A", "fitted": "2026-05-01T09:00:00"`,
    `"animal": "A", "fitted": "2026-05-01", "removed": "last fall"`,
  )
  expect read_entry(fields) fails error.Error { .. }
}

test "a name can't hide a space of any kind at either end" {
  space = each(" ", "\t", "\u{a0}", "\u{2009}", "\u{202f}", "\u{3000}", "\u{200b}", "\u{feff}")
  name = json.encode(each<Text>("A{space}", "{space}A"))
  expect read_entry(`"fitted": "2026-05-01", "animal": ` + name) fails error.Error { .. }
}

test "a name can be in syllabics, and have spaces inside" {
  expect read_entry(`"animal": "ᑐᒃᑐ ᐊ", "fitted": "2026-05-01"`)[0].animal == "ᑐᒃᑐ ᐊ"
}

// ## Whether dates overlap

// Reads a register in which one collar is on two animals.
fn read_reuse(first: (Str, Str?), second: (Str, Str?)) -> List<Fitting> {
  entries = [("A", first), ("B", second)].map(((animal, (fitted, removed))) => {
    Entry { collar: "C1", animal, herd: "Beverly", fitted, removed: removed.map(text => copy text) }
  })

  body = json.encode(Register { fittings: entries })
  with Http = web.FakeHttp { replies: [web.reply(200, body)] } { board().fittings() }
}

fn disputed_count(fittings: [Fitting]) -> Int {
  fittings.count(each => register.is_disputed(fittings, each))
}

test "a collar that's fitted a day or two before its last removal is disputed" {
  removed = each("2026-05-11", "2026-05-12")
  expect disputed_count(read_reuse(("2026-04-01", removed), ("2026-05-10", none))) == 2
}

test "a collar that's fitted, removed and fitted again on one day isn't disputed" {
  expect disputed_count(read_reuse(("2026-05-10", "2026-05-10"), ("2026-05-10", none))) == 0
}
