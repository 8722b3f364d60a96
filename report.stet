// Writes a catalog as text for people, or as JSON for programs.
pub module

import json { Json }
import printf
import ./associator { Arrival, Catalog, Event, Pick, Source }

// Five places of a degree, like three of a kilometer, are about a meter.
const degree_places = 5
const km_places = 3

pub fn as_text(catalog: Catalog) -> Text {
  var out = ""
  for index, event in catalog.events {
    out.add(match reason(event) {
      none => "event {index + 1}: located\n  at {describe(event.source)}\n"
      some(why) => "event {index + 1}: deferred, {why}\n  best guess {describe(event.source)}\n"
    })

    if event.status is :ambiguous(rival) { out.add("  or perhaps {describe(rival.source)}\n") }
    for arrival in event.arrivals {
      sign = if arrival.residual < 0s { "-" } else { "+" }
      error = arrival.residual.abs().float_seconds().to_fixed(3)
      out.add("    {pick_line(arrival.pick)}  {sign}{error} s\n")
    }

    out.add("\n")
  }

  out.add("unassigned: {catalog.unassigned.size.with_noun("pick", "picks")}\n")
  for pick in catalog.unassigned { out.add("    {pick_line(pick)}\n") }
  out
}

// Says why an event is deferred, or returns none if it isn't.
fn reason(event: Event) -> Text? {
  claim (result is none) == (event.status is :located)

  match event.status {
    :located => none
    :too_few_stations(found, needed) => "too few stations ({found} of the {needed} needed)"
    :ambiguous(rival) => {
      km = event.source.place.km_to(rival.source.place)
      "a place {km.to_fixed(1)} km away fits about equally well"
    }
  }
}

fn describe(source: Source) -> Text {
  shown = origin(source)
  "{shown.time}, latitude {shown.latitude}, longitude {shown.longitude}, depth {shown.depth_km} km"
}

fn pick_line(pick: Pick) -> Text {
  "{pick.time}  {pick.wave.letter()}  {printf.replace_control_chars(pick.station)}"
}

data Document is Json { events: List<EventItem>, unassigned: List<PickItem> }

data EventItem {
  status: Text,
  reason: Text?,
  explanation: Text?,
  origin: Origin,
  rival: Origin?,
  picks: List<PickItem>,
}

data Origin { time: Moment, latitude: F64, longitude: F64, depth_km: F64 }
data PickItem { station: Text, wave: Text, time: Moment, residual_s: F64? = none }

pub fn as_json(catalog: Catalog) -> Text {
  document = Document {
    events: catalog.events.map(event_item),
    unassigned: catalog.unassigned.map(pick_item),
  }

  json.encode(document) + "\n"
}

fn event_item(event: Event) -> EventItem {
  // A deferred event is never called located, and always comes with its reason and any rival.
  claim (result.status == "located") == (event.status is :located)
  claim (result.reason is none) == (event.status is :located)
  claim (result.rival is not none) == (event.status is :ambiguous(_))
  claim result.picks.size == event.arrivals.size

  EventItem {
    status: if event.status is :located { "located" } else { "deferred" },
    reason: match event.status {
      :located => none
      :too_few_stations(_, _) => "too_few_stations"
      :ambiguous(_) => "ambiguous"
    },
    explanation: reason(event),
    origin: origin(event.source),
    rival: if event.status is :ambiguous(rival) { origin(rival.source) } else { none },
    picks: event.arrivals.map(arrival_item),
  }
}

fn origin(source: Source) -> Origin {
  Origin {
    time: source.time,
    latitude: rounded(source.place.latitude, degree_places),
    longitude: rounded(source.place.longitude, degree_places),
    depth_km: rounded(source.place.depth_km, km_places),
  }
}

// Adding zero turns a negative zero into a plain one.
fn rounded(x: F64, places: u8) -> F64 { x.round_to(places) + 0.0 }

fn pick_item(pick: Pick) -> PickItem {
  PickItem { station: pick.station, wave: pick.wave.letter(), time: pick.time }
}

fn arrival_item(arrival: Arrival) -> PickItem {
  PickItem { ..pick_item(arrival.pick), residual_s: arrival.residual.float_seconds() }
}
