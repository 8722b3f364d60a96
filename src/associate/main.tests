// These tests run the real main on a simulated machine, with the demo's files.
import json
import server/scenarios { CommandResult, run_command, write_file }

const stations_csv: [u8] = embed "../../demo/stations.csv"
const times_csv: [u8] = embed "../../demo/times.csv"
const picks_csv: [u8] = embed "../../demo/picks.csv"
const late_csv: [u8] = embed "../../demo/late.csv"

const setup =
  "--stations stations --times times --south 46 --north 47 --west 7.3 --east 8.7 --max-depth 30"

fn with_demo(scene: fn()) {
  scenarios.run(main, autostart: false, () => {
    write_file("stations", stations_csv)
    write_file("times", times_csv)
    write_file("picks", picks_csv)
    write_file("late", late_csv)
    scene()
  })
}

// Returns each event's reason for being deferred, or else its status, and the unassigned count.
fn outcome(arguments: Str) -> Text {
  document = json.parse(run_command("{setup} --json {arguments}").stdout)
  var words = List<Text>()
  for event in document.at("events").items() {
    words.push(event.at("reason").opt_text() else event.at("status").text())
  }

  "{words.join(" ")}, {document.at("unassigned").items().count()} left"
}

fn refusal(message: Str) -> CommandResult {
  CommandResult { exit_code: 1, stderr: "associate: {message}\n" }
}

test "late picks settle the demo's deferred events" with scenarios {
  with_demo(() => {
    expect outcome("picks") == "located located ambiguous too_few_stations, 3 left"
    expect outcome("picks late") == "located located located located, 3 left"
    expect run_command("{setup} picks late") == run_command("{setup} late picks late")
    expect run_command("{setup} picks").stdout.starts_with("event 1: located\n")
  })
}

test "each setting reaches the associator" with scenarios {
  with_demo(() => {
    expect outcome("picks --min-picks 9") == "located located, 17 left"
    expect outcome("picks --min-stations 5")
      == "located located too_few_stations too_few_stations, 3 left"
    expect outcome("picks --separation 70") == "located located located too_few_stations, 3 left"
    expect outcome("picks --margin 0") == "located located ambiguous too_few_stations, 3 left"
    expect outcome("picks --margin 0 --refinements 0")
      == "located located located too_few_stations, 3 left"
    expect outcome("picks --margin 12") == "ambiguous ambiguous ambiguous too_few_stations, 3 left"
    expect outcome("picks --tolerance 1ms --min-picks 9") == ", 49 left"
    expect outcome("picks --spacing 200 --min-picks 12") == ", 49 left"
  })
}

test "bad input is refused, and the message says where" with scenarios {
  with_demo(() => {
    expect run_command("{setup} absent") == refusal("absent: no such file or folder")
    expect run_command("{setup} picks --min-depth -1")
      == refusal("the P table doesn't cover the region's depths")

    write_file("late", "station,wave,time\nALP,X,2027-01-05T03:00:00Z\n")
    expect run_command("{setup} picks late")
      == refusal("late: wave: must be one of the allowed values (P, S), on line 2")

    write_file("late", "station,wave,time\nZZZ,P,2027-01-05T03:00:00Z\n")
    expect run_command("{setup} picks late") == refusal("station ZZZ has a pick, but no position")

    write_file("stations", "station,latitude,longitude\nALP,1,2\nALP,1,3\n")
    expect run_command("{setup} picks") == refusal("station ALP has two positions")
  })
}

test "a bad command line exits with 2" with scenarios {
  with_demo(() => {
    expect run_command(setup).exit_code == 2
    for option in ["--min-depth 31", "--south 48", "--tolerance 0s", "--spacing 0", "--margin -1"] {
      expect run_command("{setup} picks {option}").exit_code == 2
    }
  })
}
