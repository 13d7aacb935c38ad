// The collar service. It's told only a range of times, whose start is all that it may learn from
// the board's register.
import error
import json { Json }
import web
import ./geo { Fix, Point }
import ./tracks { Positions }

pub type Collars { api: web.Client }

pub fn configured() -> Collars {
  api = web.from_env(url: "COLLARS_URL", bearer: "COLLARS_TOKEN")
  Collars { api: web.Client { ..api, timeout: 60s, retry: web.Retry {} } }
}

data Reading { collar: Text, time: Moment, lat: F64?, lon: F64? }
data Page is Json { positions: List<Reading>, next: Text? }

// A collar that couldn't find its place sends no coordinates, impossible ones or zeros.
fn Reading.fix(self) -> Fix? {
  point = try Point.from_degrees(try @lat, try @lon)
  if point.lat == 0 and point.lon == 0 { none } else { Fix { time: @time, point } }
}

spec fn Reading.says(self, collar: Str, fix: Fix) -> Bool {
  @collar == collar
    and @time == fix.time
    and @lat is some(lat)
    and geo.is_rounded(lat, fix.point.lat)
    and @lon is some(lon)
    and geo.is_rounded(lon, fix.point.lon)
}

// Each fix is on one of the pages so far, with the same collar, time and place.
spec fn were_sent(positions: Positions) -> Bool {
  every collar, fixes in positions {
    every fix in fixes {
      any web.Client.get_json<Page>(_, _) returned page {
        any reading in page.positions { reading.says(collar, fix) }
      }
    }
  }
}

pub data Download { positions: Positions = Map(), failed_at: List<Moment> = [] }

fn Download.add(edit self, reading: Reading) {
  claim every collar, fixes in @positions {
    every fix in fixes {
      reading.says(collar, fix) or ((old @positions).get(collar) is some(had) and had.has(fix))
    }
  }

  if reading.fix() is some(fix) {
    @positions.get_or_insert(reading.collar, []).push(fix)
  } else {
    @failed_at.push(reading.time)
  }
}

// Fetches the positions from `start` up to `end`. If any page is missing it fails, since part of a
// season would pass for the whole.
pub fn Collars.download(self, start: Moment, end: Moment) -> Download {
  claim if succeeds { were_sent(result.positions) }

  var download = Download {}, cursors = Set<Text>()
  var page = @api.get_json<Page>("/positions?from={start}&to={end}")
  loop {
    invariant were_sent(download.positions)
    invariant any web.Client.get_json<Page>(_, _) returned got { identical(got, page) }

    for reading in page.positions {
      if start <= reading.time < end { download.add(reading) }
    }

    cursor = page.next else return download
    if cursors.has(cursor) { fail error.other("its pages repeat without end") }
    cursors.add(cursor)
    page = @api.get_json<Page>("/positions?from={start}&to={end}&cursor={cursor}")
  }
}
