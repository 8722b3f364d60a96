#!/bin/sh
# Adds the library to a new project, as a user would. That project builds each kind of input itself,
# reads picks from CSV, looks into the catalog and prints it.
set -eu
library="$(cd "$(dirname "$0")/.." && pwd)"
scratch="$(mktemp -d)"
trap 'rm -rf "$scratch"' EXIT
cd "$scratch"

stet new user tool empty
cd user
stet add "$library" quake/associator

cat > src/main.stet <<'END'
import quake/associator { Entry, Network, Pick, Region, Settings, Station, TravelTable }
import quake/associator/input
import quake/associator/report

fn main() {
  times = TravelTable([0.0, 9.0].map(km => Entry { distance_km: km, depth_km: 5.0, seconds: 2.0 }))
  network = Network([Station { name: "A", latitude: 46.0, longitude: 8.0 }], times, times)
  region =
    Region { south: 46.0, north: 46.0, west: 8.0, east: 8.0, min_depth_km: 5.0, max_depth_km: 5.0 }
  var picks = input.picks("station,wave,time\nA,P,2027-01-05T03:00:02Z")
  picks.push(Pick { time: picks[0].time + 250ms, station: "A", wave: :s })

  catalog = associator.associate(network, region, picks, Settings { min_picks: 2 })
  event = catalog.events[0]
  if event.status is :too_few_stations(found, _) {
    Console.print("{found} {event.source.place.depth_km} {event.arrivals[1].residual}")
  }

  Console.print(report.as_text(catalog).lines()[1])
}
END

stet run src/main.stet > printed
diff - printed <<'END'
1 5 250ms
  best guess 2027-01-05T03:00:00.000Z, latitude 46, longitude 8, depth 5 km
END
