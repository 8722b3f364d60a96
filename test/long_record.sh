#!/bin/sh
# Runs the built program on four hours of made-up quakes and noise. It has to find the quakes, and
# give the same bytes when every input file is shuffled.
set -eu
record="$(cd "$(dirname "$0")" && pwd)/record.py"
scratch="$(mktemp -d)"
trap 'rm -rf "$scratch"' EXIT
cd "$scratch"

associate() {
  "$PROGRAM" --stations "$1stations.csv" --times "$1times.csv" "$1picks.csv" --json \
    --south -36.5 --north -35 --west -72 --east -70 --max-depth 30 --min-picks 8
}

python3 "$record" make 30 200 2000 4
associate "" > catalog.json
python3 "$record" check catalog.json

associate shuffled- > shuffled.json
cmp catalog.json shuffled.json
