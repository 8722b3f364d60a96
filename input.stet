// Reads stations, travel times and picks from CSV. Columns are found by the names in the first row,
// and any others are ignored.
pub module

import csv
import ./associator {
  Depth, Distance, Entry, Pick, Seconds, Station, TableProblem, TravelTable, Wave,
}
import ./src/travel

const lenient = csv.RecordOptions { trim_cells: true }

data TimeRow { wave: Wave, distance_km: Distance, depth_km: Depth, seconds: Seconds }

TimeRow is csv.Csv

pub data BadTable { wave: Wave, problem: TableProblem }

pub BadTable is Shown {
  fn text(self) -> Text { "the {@wave.letter()} table {@problem}" }
}

// The columns are station, latitude and longitude.
pub fn stations(text: Str) -> List<Station> fails csv.ParseError | csv.RecordError {
  csv.decode<Station>(text, ',', lenient)
}

// The columns are station, wave and time.
pub fn picks(text: Str) -> List<Pick> fails csv.ParseError | csv.RecordError {
  csv.decode<Pick>(text, ',', lenient)
}

// Returns the P table and the S table. The columns are wave, distance_km, depth_km and seconds.
pub fn travel_tables(text: Str) -> (TravelTable, TravelTable)
    fails BadTable | csv.ParseError | csv.RecordError {
  rows = csv.decode<TimeRow>(text, ',', lenient)
  (table_of(rows, :p), table_of(rows, :s))
}

fn table_of(rows: [TimeRow], wave: Wave) -> TravelTable {
  TravelTable(entries_of(rows, wave)) catch problem { fail BadTable { wave, problem } }
}

fn entries_of(rows: [TimeRow], wave: Wave) -> List<Entry> {
  rows.filter(row => row.wave == wave).map(row => {
    Entry { distance_km: row.distance_km, depth_km: row.depth_km, seconds: row.seconds }
  })
}

// The two waves' rows may be mixed in any order.
pub proof fn order_is_ignored(rows: [TimeRow], shuffled: [TimeRow], wave: Wave) {
  require is_permutation(rows, shuffled)

  claim if table_of(rows, wave) returns times { identical(table_of(shuffled, wave), times) }

  travel.order_is_ignored(entries_of(rows, wave), entries_of(shuffled, wave))
}
