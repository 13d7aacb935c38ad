import ./samples { fix, hour }

fn download_pages(pages: [Text]) -> Download {
  collars = Collars { api: web.Client { site: web.site("https://collars.example") } }
  with Http = web.FakeHttp { replies: pages.map(body => web.reply(200, body)) } {
    collars.download(hour(0), hour(24))
  }
}

fn page(hours: Int, next: Text? = none, lat: F64? = 64.0, lon: F64 = -96.1) -> Text {
  json.encode(Page { positions: [Reading { collar: "C1", time: hour(hours), lat, lon }], next })
}

test "every page is read, even after an empty one" {
  found = download_pages([page(1, "a"), `{"positions": [], "next": "b"}`, page(0)])
  expect found == Download { positions: Map.of_pairs([("C1", [fix(1, 0.0), fix(0, 0.0)])]) }
}

type Few = Int where 0 <= it < 3
data Sent { collar: Few, hours: Few, km: Few }
type Pages = List<List<Sent>> where 1 <= it.size <= 4

test "each collar gets all of its own positions, however the pages mix them" (pages: Pages) {
  found = download_pages(List.filled_by(pages.size, at => {
    positions = pages[at].map(sent => Reading {
      collar: "C{sent.collar}",
      time: hour(sent.hours),
      lat: 64.0 + F64(sent.km) / 111.195,
      lon: -96.1,
    })

    json.encode(Page { positions, next: if at + 1 < pages.size { "{at}" } else { none } })
  }))

  for collar in 0..3 {
    own = pages.flat_map(sent => sent.filter(each => each.collar == collar))
    expect (found.positions.get("C{collar}") else [])
      == own.map(sent => fix(sent.hours, F64(sent.km)))
  }
}

test "a failed fix is counted, and isn't a place" {
  expect download_pages([page(1, lat: each(none, 91.0, 0.0), lon: 0.0)])
    == Download { failed_at: [hour(1)] }
}

test "a position from a time that wasn't asked for is ignored" {
  expect download_pages([page(each(-1, 24, 1_000_000))]) == Download {}
}

test "pages that repeat or can't be read fail the whole download" {
  expect download_pages([page(1, "a"), page(2, "b"), page(3, "a"), page(4)]) fails error.Error {
    ..,
  }

  expect download_pages([page(1, "a"), `{}`]) fails error.Error { .. }
}
