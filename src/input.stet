// Reads stations, travel times and picks from CSV. Columns are found by the names in the first row,
// and any others are ignored.
import csv
import ./earth { Depth }
import ./fit { Pick }
import ./network { Station, Wave }
import ./travel { Distance, Entry, Seconds, TableProblem, TravelTable }

const lenient = csv.RecordOptions { trim_cells: true }

data TimeRow { wave: Wave, distance_km: Distance, depth_km: Depth, seconds: Seconds }

TimeRow is csv.Csv

pub data BadTable { wave: Wave, problem: TableProblem }

pub BadTable is Shown {
  fn text(self) -> Text { "the {@wave.letter()} table {@problem}" }
}

// The columns are station, latitude and longitude.
pub fn stations(text: Str) -> List<Station> { csv.decode<Station>(text, ',', lenient) }

// The columns are station, wave and time.
pub fn picks(text: Str) -> List<Pick> { csv.decode<Pick>(text, ',', lenient) }

// Returns the P table and the S table. The columns are wave, distance_km, depth_km and seconds.
pub fn travel_tables(text: Str) -> (TravelTable, TravelTable) {
  rows = csv.decode<TimeRow>(text, ',', lenient)
  (table_of(rows, :p), table_of(rows, :s))
}

fn table_of(rows: [TimeRow], wave: Wave) -> TravelTable {
  TravelTable(entries_of(rows, wave)) catch problem { fail BadTable { wave, problem } }
}

fn entries_of(rows: [TimeRow], wave: Wave) -> List<Entry> {
  rows.filter(row => row.wave == wave).map(row => {
    Entry { distance_km: row.distance_km, depth_km: row.depth_km, seconds: row.seconds }
  })
}

// The two waves' rows may be mixed in any order.
pub proof fn order_is_ignored(rows: [TimeRow], shuffled: [TimeRow], wave: Wave) {
  require is_permutation(rows, shuffled)

  claim if table_of(rows, wave) returns times { identical(table_of(shuffled, wave), times) }

  travel.order_is_ignored(entries_of(rows, wave), entries_of(shuffled, wave))
}
