import ./src/synthetic { at }

fn pick_problem(row: Str) -> Text {
  _ = picks("station,wave,time\n{row}") catch e { return "{e}" }
  "accepted"
}

fn station_problem(row: Str) -> Text {
  _ = stations("station,latitude,longitude\n{row}") catch e { return "{e}" }
  "accepted"
}

fn table_problem(rows: Str) -> Text {
  _ = travel_tables("wave,distance_km,depth_km,seconds\n{rows}") catch e { return "{e}" }
  "accepted"
}

test "columns may be in any order, with spaces and extra columns" {
  expect stations("longitude,elevation,station,latitude\r\n-7.5, 120, NZ.WEL , 46\r\n")
    == [Station { name: "NZ.WEL", latitude: 46.0, longitude: -7.5 }]
}

test "a pick's time keeps its microseconds, and may have any offset" {
  expect picks("station,wave,time\nA,P,2027-01-15T08:00:01.000250Z\nB,S,2027-01-15T09:00:02+01:00")
    == [
      Pick { time: at(1.0) + 250us, station: "A", wave: :p },
      Pick { time: at(2.0), station: "B", wave: :s },
    ]
}

test "one file holds both waves' tables" {
  (p_times, s_times) =
    travel_tables("wave,distance_km,depth_km,seconds\nP,0,5,1\nS,0,5,2\nS,20,5,8\nP,10,5,3")
  expect p_times.time(5.0, 5.0) == 2s
  expect s_times.time(5.0, 5.0) == 3.5s
}

test "a bad pick is refused, with its column and line" {
  expect pick_problem("A,Pn,2027-01-15T08:00:00Z")
    == "wave: must be one of the allowed values (P, S), on line 2"
  expect pick_problem("A,P,2027-01-15T08:00:00")
    == "time: must be a date and time, such as 2026-01-02T03:04:05Z, on line 2"
  expect pick_problem("A,P,0000-01-15T08:00:00Z")
    == "time: must be in the years 1 to 9999, on line 2"
  expect pick_problem(" ,P,2027-01-15T08:00:00Z") == "station: can't be blank, on line 2"
}

test "a station that isn't on Earth is refused" {
  expect station_problem(each("A,91,0", "A,NaN,0")) == "latitude: must be -90.0 to 90.0, on line 2"
}

test "a bad table is refused, with its wave" {
  expect table_problem("P,0,5,-1") == "seconds: must be 0.0 to 86400.0, on line 2"
  expect table_problem("P,0,5,1\nP,10,5,3") == "the S table needs at least two distances"
  expect table_problem("P,0,5,1\nP,10,5,3\nP,0,7.5,2")
    == "the P table has no time for 10 km at depth 7.5 km"
}
