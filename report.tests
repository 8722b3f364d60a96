import ./src/earth { Place }
import ./src/synthetic { at }
import ./src/verdict { Rival, Status }

fn event_with(status: Status) -> Event {
  Event {
    status,
    source: Source {
      place: Place { latitude: 46.123456, longitude: -1e-9, depth_km: 7.5 },
      time: at(0.0),
    },
    arrivals: [
      Arrival { pick: Pick { time: at(2.0), station: "A", wave: :p }, residual: 40ms },
      Arrival { pick: Pick { time: at(3.5) + 1us, station: "A", wave: :s }, residual: -125ms },
    ],
  }
}

fn catalog_with(status: Status) -> Catalog {
  Catalog {
    events: [event_with(status)],
    unassigned: [Pick { time: at(9.0), station: "B", wave: :s }],
  }
}

fn ambiguous() -> Status {
  place = Place { latitude: 46.123456, longitude: 0.0, depth_km: 30.0 }
  :ambiguous(Rival { source: Source { place, time: at(-1.0) }, arrivals: [] })
}

test "a located event as text" {
  expect as_text(catalog_with(:located)) == """
    event 1: located
      at 2027-01-15T08:00:00.000Z, latitude 46.12346, longitude 0, depth 7.5 km
        2027-01-15T08:00:02.000Z  P  A  +0.040 s
        2027-01-15T08:00:03.500001Z  S  A  -0.125 s

    unassigned: 1 pick
        2027-01-15T08:00:09.000Z  S  B

    """
}

test "a deferred event's text gives the reason" {
  expect as_text(catalog_with(:too_few_stations(1, 4))).lines()[0]
    == "event 1: deferred, too few stations (1 of the 4 needed)"
  expect as_text(catalog_with(ambiguous())).lines()[..3] == [
    "event 1: deferred, a place 22.5 km away fits about equally well",
    "  best guess 2027-01-15T08:00:00.000Z, latitude 46.12346, longitude 0, depth 7.5 km",
    "  or perhaps 2027-01-15T07:59:59.000Z, latitude 46.12346, longitude 0, depth 30 km",
  ]
}

test "a station's name can't add a line to the text" {
  pick = Pick { time: at(0.0), station: "A\nevent 1: located", wave: :p }
  expect as_text(Catalog { events: [], unassigned: [pick] }).lines().size == 2
}

test "a located event as JSON" {
  expect as_json(catalog_with(:located))
    == `{"events":[{"status":"located",`
      + `"origin":{"time":"2027-01-15T08:00:00.000Z","latitude":46.12346,"longitude":0,"depth_km":7.5},`
      + `"picks":[{"station":"A","wave":"P","time":"2027-01-15T08:00:02.000Z","residual_s":0.04},`
      + `{"station":"A","wave":"S","time":"2027-01-15T08:00:03.500001Z","residual_s":-0.125}]}],`
      + `"unassigned":[{"station":"B","wave":"S","time":"2027-01-15T08:00:09.000Z"}]}`
      + "\n"
}

test "a deferred event's JSON gives the reason" {
  expect as_json(catalog_with(:too_few_stations(1, 4)))
    .contains(`"status":"deferred","reason":"too_few_stations","explanation":"too few stations`)
  document = as_json(catalog_with(ambiguous()))
  expect document.contains(
    `"status":"deferred","reason":"ambiguous","explanation":"a place 22.5 km`
  )
  expect document.contains(`"rival":{"time":"2027-01-15T07:59:59.000Z","latitude":46.12346,`)
}
