import error
import ./samples { fitting, hour }

fn board() -> Board {
  Board { api: web.Client { site: web.site("https://board.example") } }
}

fn read_register(body: Str) -> List<Fitting> {
  with Http = web.FakeHttp { replies: [web.reply(200, body)] } { board().fittings() }
}

fn read_entry(fields: Str) -> List<Fitting> {
  read_register(`{"fittings": [{"collar": "C1", "herd": "Beverly", ` + fields + `}]}`)
}

test "a fitting's times are exact, in any time zone" {
  expect read_entry(`"animal": "A", "fitted": "2026-05-01T09:00:00-05:00", "removed": null`)
    == [fitting("C1", "A", 14)]
}

test "bare dates leave out the days of fitting and removal, wherever that was" {
  fittings = read_entry(`"animal": "A", "fitted": "2026-05-01", "removed": "2026-05-11"`)
  at = each(0..300)
  expect (register.history(fittings, "C1").wearer(hour(at)) is :known(_)) == (36 <= at < 240 - 14)
}

test "a register with an unreadable entry is refused" {
  fields = each(
    `"animal": "A"`,
    `"animal": "A ", "fitted": "2026-05-01"`,
    `"animal": "A", "fitted": "2026-05-01T09:00:00"`,
    `"animal": "A", "fitted": "2026-05-01", "removed": "last fall"`,
  )
  expect read_entry(fields) fails error.Error { .. }
}

test "a name can't hide a space of any kind at either end" {
  space = each(" ", "\t", "\u{a0}", "\u{2009}", "\u{202f}", "\u{3000}", "\u{200b}", "\u{feff}")
  name = json.encode(each<Text>("A{space}", "{space}A"))
  expect read_entry(`"fitted": "2026-05-01", "animal": ` + name) fails error.Error { .. }
}

test "a name can be in syllabics, and have spaces inside" {
  expect read_entry(`"animal": "ᑐᒃᑐ ᐊ", "fitted": "2026-05-01"`)[0].animal == "ᑐᒃᑐ ᐊ"
}

// ## Unknown fields

const five_fields: List<Text> = ["collar", "animal", "herd", "fitted", "removed"]

// A date will do for any field's value.
fn register_with(entries: [List<Text>]) -> Text {
  objects = entries.map(names => json.encode(Map.of(names, name => (copy name, "2026-05-01"))))
  json.object().raw_list("fittings", objects).finish()
}

fn refusal_of(body: Str) -> Text {
  _ = read_register(body) catch e { return "{e}" }
  "it was accepted"
}

test "a slip in any field of any entry is refused by name" {
  var entries = List.filled(3, five_fields)
  expect read_register(register_with(entries)).size == 3

  (entry, field) = (each(0..3), each(0..5))
  right = five_fields[field]
  wrong = each<Text>(right[..1] + right[2..], right.upper_ascii(), "{right} ", "{right}_on", "ᑐᒃᑐ")
  if each(true, false) {
    entries[entry][field] = wrong
  } else {
    entries[entry].insert(field, wrong)
  }

  expect refusal_of(register_with(entries)).contains(wrong)
}

test "an entry can have no other field, whatever its value" (name: Text, value: json.Sample) {
  if five_fields.has(name) { return }
  added = "{json.encode(name)}: {each<Text>("null", value.tree().json())}"
  expect read_entry(`"animal": "A", "fitted": "2026-05-01", ` + added) fails error.Error { .. }
}

test "a field beside the list of entries is allowed" {
  expect read_register(`{"updated": "2026-05-01", "fittings": []}`).is_empty()
}

// ## Whether dates overlap

// Reads a register in which one collar is on two animals.
fn read_reuse(first: (Str, Str?), second: (Str, Str?)) -> List<Fitting> {
  entries = [("A", first), ("B", second)].map(((animal, (fitted, removed))) => {
    Entry { collar: "C1", animal, herd: "Beverly", fitted, removed: removed.map(text => copy text) }
  })

  read_register(json.encode(Register { fittings: entries }))
}

fn disputed_count(fittings: [Fitting]) -> Int {
  fittings.count(each => register.is_disputed(fittings, each))
}

test "a collar that's fitted a day or two before its last removal is disputed" {
  removed = each("2026-05-11", "2026-05-12")
  expect disputed_count(read_reuse(("2026-04-01", removed), ("2026-05-10", none))) == 2
}

test "a collar that's fitted, removed and fitted again on one day isn't disputed" {
  expect disputed_count(read_reuse(("2026-05-10", "2026-05-10"), ("2026-05-10", none))) == 0
}

fn day_text(day: Int) -> Text { "{time.date(hour(day * 24))}" }

test "dates are disputed unless one entry can have ended before the other began" {
  (a_fitted, b_fitted) = (each(0..5), each(0..5))
  (a_removed, b_removed) = (a_fitted + each(0..4), b_fitted + each(0..4))
  fittings =
    read_reuse((day_text(a_fitted), day_text(a_removed)), (day_text(b_fitted), day_text(b_removed)))
  is_in_turn = a_removed <= b_fitted or b_removed <= a_fitted
  expect disputed_count(fittings) == if is_in_turn { 0 } else { 2 }
}

type Zone = Int where -12 <= it <= 14
type Wait = Int where 0 <= it <= 80
data Event { hours_later: Wait, is_dated_only: Bool }

test "a true history is never disputed or misread, however and wherever it's written" (
  events: [Event; 4],
  zone: Zone,
) {
  var hours = List<Int>(), written = List<Text>()
  for event in events {
    now = (hours.last() else 0) + event.hours_later
    hours.push(now)
    written.push(if event.is_dated_only { "{time.date(hour(now + zone))}" } else { "{hour(now)}" })
  }

  fittings = read_reuse((written[0], written[1]), (written[2], written[3]))
  expect disputed_count(fittings) == 0
  history = register.history(fittings, "C1")
  for now in -50..400 {
    if history.wearer(hour(now)) is :known(found) {
      expect if found.animal == "A" {
        hours[0] <= now < hours[1]
      } else {
        hours[2] <= now < hours[3]
      }
    }
  }
}
