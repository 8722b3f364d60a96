// The command, which reads the input files, runs the associator and prints its catalog.
import associator {
  Catalog, Count, Depth, Latitude, Longitude, Margin, Network, Pick, Refinements, Region,
  Separation, Settings, Spacing, Tolerance,
}
import cli
import io
import system
import associator/input
import associator/report

const defaults = Settings {}

// Groups picks into candidate earthquakes, and defers those that can't be pinned down.
data Options {
  picks: PickFiles,  // CSV files with station, wave (P or S) and time
  stations: cli.File,  // CSV with station, latitude and longitude
  times: cli.File,  // CSV with wave, distance_km, depth_km and seconds
  south: Latitude,  // the region's south edge, in degrees
  north: Latitude,  // its north edge
  west: Longitude,  // its west edge
  east: Longitude,  // its east edge
  min_depth: Depth = 0.0,  // its top, in km
  max_depth: Depth,  // its bottom, in km
  spacing: Spacing = defaults.spacing_km,  // km between the places that are tried
  tolerance: Tolerance = defaults.tolerance,  // the largest timing error of an event's pick
  min_picks: Count = defaults.min_picks,  // leave a smaller group as noise
  min_stations: Count = defaults.min_stations,  // defer an event with fewer stations
  separation: Separation = defaults.separation_km,  // km between places that are widely separated
  margin: Margin = defaults.margin,  // scores within this many picks are about equal
  refinements: Refinements = defaults.refinements,  // times to halve the spacing, to find a rival
  json: Bool,  // print JSON
}
  where south <= north, "--south is north of --north",
    min_depth <= max_depth, "--min-depth is deeper than --max-depth"

type PickFiles = List<cli.File> where it.size > 0

Options is cli.Cli { picks as "PICKS" }

fn Options.region(self) -> Region {
  Region {
    south: @south,
    north: @north,
    west: @west,
    east: @east,
    min_depth_km: @min_depth,
    max_depth_km: @max_depth,
  }
}

fn Options.settings(self) -> Settings {
  Settings {
    tolerance: @tolerance,
    spacing_km: @spacing,
    min_picks: @min_picks,
    min_stations: @min_stations,
    separation_km: @separation,
    margin: @margin,
    refinements: @refinements,
  }
}

data BadInput { message: Text }

fn load<T: Owned, E: Shown>(file: cli.File, parse: fn(Str) -> T fails E) -> T fails BadInput {
  text = io.read_text(file.path()) catch e { fail BadInput { message: "{e.unquoted()}" } }
  parse(text) catch e { fail BadInput { message: "{file.text()}: {e}" } }
}

fn run(options: Options) -> Catalog fails BadInput {
  stations = load(options.stations, input.stations)
  (p_times, s_times) = load(options.times, input.travel_tables)
  var picks = List<Pick>()
  for file in options.picks { picks.append(load(file, input.picks)) }

  associator.associate(
    Network(stations, p_times, s_times),
    options.region(),
    picks,
    options.settings(),
  ) catch e {
    fail BadInput { message: "{e}" }
  }
}

fn main() -> u8 {
  options = cli.read<Options>("associate") catch e { return cli.report(e) }
  catalog = run(options) catch e {
    return io.report(1, "associate: {system.unquoted_line(e.message)}")
  }

  output = if options.json { report.as_json(catalog) } else { report.as_text(catalog) }
  io.write_stdout(output) catch e { return io.report(3, "associate: output was lost: {e}") }
  0
}
