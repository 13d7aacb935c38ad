// The wildlife board's own server.
import error
import json { Json }
import time
import web
import ./places { Place }
import ./policy { Policy }
import ./register { Fitting, Name, When }

pub type Board { api: web.Client }

pub fn configured() -> Board {
  api = web.from_env(url: "BOARD_URL", bearer: "BOARD_TOKEN")
  Board { api: web.Client { ..api, timeout: 30s, retry: web.Retry {} } }
}

type DateOrTime = Text where read_when(it) is not none, "must be a date or an RFC 3339 time"

data Entry { collar: Name, animal: Name, herd: Name, fitted: DateOrTime, removed: DateOrTime? }
data Register is Json { fittings: List<Entry> }

data RawRegister is Json { fittings: List<Map<Text, json.RawJson>> }

// A mistyped `removed` would pass for a collar that's still on. Unlike `json.decode_strict`, this
// names the field, and allows others beside the list of entries.
fn RawRegister.check_fields(self) {
  for at, fields in @fittings {
    for name, _ in fields {
      if name is not "collar" | "animal" | "herd" | "fitted" | "removed" {
        fail error.other("entry {at + 1} has the unknown field {name}")
      }
    }
  }
}

fn read_when(text: Str) -> When? {
  if time.parse(text) is some(moment) { return :at(moment) }
  :on(try time.Date.parse(text))
}

fn when(text: DateOrTime) -> When { read_when(text) else panic("its type says that it reads") }

fn Entry.fitting(self) -> Fitting {
  claim @is_read_as(result)

  Fitting {
    collar: @collar,
    animal: @animal,
    herd: @herd,
    fitted: when(@fitted),
    removed: @removed.map(removed => when(removed)),
  }
}

spec fn Entry.is_read_as(self, fitting: Fitting) -> Bool {
  fitting.collar == @collar
    and fitting.animal == @animal
    and fitting.herd == @herd
    and fitting.fitted == read_when(@fitted)
    and match @removed {
      some(text) => fitting.removed is some(removed) and removed == read_when(text)
      none => fitting.removed is none
    }
}

// No cache on the way may answer for the board, since it could miss a change.
fn Board.get_fresh(self, path: Url) -> web.Response {
  call = web.Request { headers: [("cache-control", "no-cache")], allow_close_delimited: true }
  @api.request(path, call)
}

pub fn Board.fittings(self) -> List<Fitting> {
  // No entry is left out, since it may be the one that shows another to be wrong.
  claim if succeeds {
    last web.Response.parse_json<Register>(_) returned sent
      and result.size == sent.fittings.size
      and every at, entry in sent.fittings { entry.is_read_as(result[at]) }
  }

  response = @get_fresh("/fittings")
  response.parse_json<RawRegister>().check_fields()
  response.parse_json<Register>().fittings.map(entry => entry.fitting())
}

pub fn Board.places(self) -> List<Place> { places.read(@get_fresh("/places").body) }

// A policy that was in force at `now`, when the board's answer arrived.
pub data Current { policy: Policy, now: Moment }

pub fn Board.current_policy(self) -> Current {
  claim if succeeds {
    last Board.get_fresh(_, path) returned answer
      and path == "/sharing-policy"
      and policy.is_stated_in(answer.body, result.policy)
  }

  claim if succeeds {
    any Clock.now() returned time { result.now == time }
  }

  response = @get_fresh("/sharing-policy")
  now = Clock.now()
  Current { policy: policy.read_current(response.body, now), now }
}
