"""Makes up a long record of quakes and noise, and compares a catalog with the truth about it.

    python3 record.py make STATIONS QUAKES NOISE_PICKS HOURS
    python3 record.py check CATALOG_JSON
"""
import collections
import datetime
import json
import math
import random
import sys

SPEEDS = {"P": 6.0, "S": 3.5}
START = datetime.datetime(2027, 1, 5)


def km_between(a, b):
    lat_a, lon_a, lat_b, lon_b = map(math.radians, (a[0], a[1], b[0], b[1]))
    across = math.cos(lat_a) * math.cos(lat_b) * math.sin((lon_a - lon_b) / 2) ** 2
    return 2 * 6371 * math.asin(math.sqrt(math.sin((lat_a - lat_b) / 2) ** 2 + across))


def stamp(seconds):
    return (START + datetime.timedelta(seconds=seconds)).isoformat(timespec="milliseconds") + "Z"


def write_csv(name, header, rows):
    with open(name, "w") as file:
        file.write(header + "\n" + "".join(",".join(map(str, row)) + "\n" for row in rows))


def make(station_count, quake_count, noise_count, hours):
    """The region is about 170 km across. Each quake is picked by the stations that are nearest."""
    rng = random.Random(1)

    def spot():
        return rng.uniform(-36.5, -35), rng.uniform(-72, -70)

    stations = {f"S{number}": spot() for number in range(station_count)}
    quakes, picks = [], []
    for _ in range(quake_count):
        place, depth, start = spot(), rng.uniform(0, 30), rng.uniform(0, hours * 3600)
        nearest = sorted(stations, key=lambda name: km_between(place, stations[name]))
        own = []
        for name in nearest[: rng.randint(8, station_count)]:
            path = math.hypot(km_between(place, stations[name]), depth)
            for wave, speed in SPEEDS.items():
                if rng.random() < 0.9:
                    own.append((name, wave, stamp(start + path / speed + rng.gauss(0, 0.15))))
        quakes.append({"place": place, "picks": own})
        picks += own
    for _ in range(noise_count):
        time = stamp(rng.uniform(0, hours * 3600))
        picks.append((rng.choice(list(stations)), rng.choice("PS"), time))

    times = [
        (wave, distance, depth, f"{math.hypot(distance, depth) / speed:.3f}")
        for wave, speed in SPEEDS.items()
        for distance in range(0, 301, 2)
        for depth in range(0, 31, 2)
    ]
    positions = [(name, *place) for name, place in stations.items()]
    for prefix in ("", "shuffled-"):
        write_csv(prefix + "stations.csv", "station,latitude,longitude", positions)
        write_csv(prefix + "times.csv", "wave,distance_km,depth_km,seconds", times)
        write_csv(prefix + "picks.csv", "station,wave,time", picks)
        for rows in (positions, times, picks):
            rng.shuffle(rows)
    with open("truth.json", "w") as file:
        json.dump({"stations": stations, "quakes": quakes, "picks": picks}, file)


def timing_error(origin, station, pick):
    """Works from straight paths. The program's table of them, every 2 km, is off by up to 0.1 s."""
    across = km_between((origin["latitude"], origin["longitude"]), station)
    picked, started = (datetime.datetime.fromisoformat(it["time"][:-1]) for it in (pick, origin))
    travel = math.hypot(across, origin["depth_km"]) / SPEEDS[pick["wave"]]
    return (picked - started).total_seconds() - travel


def check(catalog_name):
    with open("truth.json") as file:
        truth = json.load(file)
    with open(catalog_name) as file:
        catalog = json.load(file)

    def key(pick):
        return pick["station"], pick["wave"], pick["time"]

    events = catalog["events"]
    listed = [pick for event in events for pick in event["picks"]] + catalog["unassigned"]
    assert sorted(map(key, listed)) == sorted(set(map(tuple, truth["picks"]))), "each pick once"

    owners = {tuple(pick): at for at, quake in enumerate(truth["quakes"]) for pick in quake["picks"]}
    found, false_count = set(), 0
    for event in events:
        picks = event["picks"]
        assert len({key(pick)[:2] for pick in picks}) == len(picks), "one pick per station and wave"
        assert all(abs(pick["residual_s"]) <= 1 for pick in picks), "within the tolerance"
        for pick in picks:
            error = timing_error(event["origin"], truth["stations"][pick["station"]], pick)
            assert abs(pick["residual_s"] - error) < 0.1, "the timing error that's printed is real"
        has_too_few = len({pick["station"] for pick in picks}) < 4
        assert has_too_few == (event.get("reason") == "too_few_stations"), "enough stations"
        if event["status"] != "located":
            continue
        [(at, count)] = collections.Counter(owners.get(key(pick)) for pick in picks).most_common(1)
        place = event["origin"]["latitude"], event["origin"]["longitude"]
        quake = None if at is None else truth["quakes"][at]
        if quake and count >= 0.75 * len(quake["picks"]) and km_between(place, quake["place"]) < 10:
            found.add(at)
        else:
            false_count += 1

    total = len(truth["quakes"])
    deferred = len(events) - len(found) - false_count
    print(f"{len(listed)} picks: {len(found)} of {total} quakes located, "
          f"{false_count} false locations, {deferred} deferred")
    assert len(found) >= 0.98 * total and false_count <= 0.01 * total


if sys.argv[1] == "make":
    make(*map(int, sys.argv[2:]))
else:
    check(sys.argv[2])
