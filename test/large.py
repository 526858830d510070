#!/usr/bin/env python3
# Runs the built program over real sockets on a large survey, whose answers are known because the
# visits are planted. SITES sets its size: each site has about 1,800 pictures and 5,500 labels.
import csv
import datetime
import http.server
import json
import os
import subprocess
import threading
import time
import urllib.parse

SITES = int(os.environ.get("SITES", 100))
CARDS, NIGHTS_PER_CARD, BURST = 60, 30, 5
NIGHTS = CARDS * NIGHTS_PER_CARD
SPECIES = ["stoat", "kererū", "ship rat"] + [f"bird {n}" for n in range(17)]
FIRST = datetime.datetime(2020, 1, 1, tzinfo=datetime.timezone(datetime.timedelta(hours=13)))

lists = {"/deployments": [], "/pictures": [], "/labels": []}
expected = {name: [["0"] * NIGHTS for _ in range(SITES)] for name in SPECIES}


def moment(night, hours, minutes=0):
    return (FIRST + datetime.timedelta(days=night, hours=hours, minutes=minutes)).isoformat()


def add_label(picture, person, at, name):
    label = {"id": len(lists["/labels"]), "picture": picture, "person": person}
    lists["/labels"].append(json.dumps({**label, "role": "volunteer", "at": at, "species": [name]}))


# Each visit is a burst around midnight. Ana first gets it wrong, and then agrees with Ben.
# Every other site's pictures name their cards.
def add_visit(site, night, name, card_out):
    expected[name][site][night] = "1"
    for shot in range(BURST):
        picture = f"{site}-{night}-{shot}"
        taken_at = moment(night, 23, 40 + 20 * shot)
        record = {"id": picture, "deployment": f"d{site}", "taken_at": taken_at}
        if site % 2:
            record["card"] = card_out
        lists["/pictures"].append(json.dumps(record))
        add_label(picture, "ana", moment(night + 40, 9), "weasel")
        add_label(picture, "ana", moment(night + 41, 9), name)
        add_label(picture, "ben", moment(night + 40, 9), name)


for site in range(SITES):
    services = []
    for card in range(CARDS):
        nights = range(card * NIGHTS_PER_CARD + 1, (card + 1) * NIGHTS_PER_CARD, 5)
        at = moment((card + 1) * NIGHTS_PER_CARD, 15)
        for night in nights:
            add_visit(site, night, SPECIES[(site + night // 5) % len(SPECIES)], at)
        services.append({"at": at, "found": "working", "pictures": len(nights) * BURST})
    record = {"id": f"d{site}", "site": f"site {site:04}", "start": moment(0, 9)}
    lists["/deployments"].append(json.dumps({**record, "services": services}))


class Servers(http.server.BaseHTTPRequestHandler):
    def do_GET(self):
        url = urllib.parse.urlparse(self.path)
        records = lists[url.path]
        start = int(urllib.parse.parse_qs(url.query).get("cursor", ["0"])[0])
        end = start + page_size
        following = json.dumps(str(end) if end < len(records) else None)
        body = f'{{"items": [{",".join(records[start:end])}], "next": {following}}}'.encode()
        self.send_response(200)
        self.send_header("Content-Length", str(len(body)))
        self.end_headers()
        self.wfile.write(body)

    def log_message(self, *_):
        pass


def read_rows(folder, name):
    with open(f"{folder}/{name}.csv", encoding="utf-8-sig", newline="") as file:
        return list(csv.reader(file))[1:]


server = http.server.ThreadingHTTPServer(("127.0.0.1", int(os.environ["PORT"])), Servers)
threading.Thread(target=server.serve_forever, daemon=True).start()
url = f"http://127.0.0.1:{server.server_port}"

dates = ["--from", moment(0, 0)[:10], "--to", moment(NIGHTS - 1, 0)[:10]]
settings = {**os.environ, "CAMERAS_URL": url, "LABELS_URL": url}

# A server may also send a whole list as one page, as the files in demo/ do.
for folder, page_size in [("paged", 1000), ("whole", len(lists["/labels"]))]:
    began = time.monotonic()
    subprocess.run([os.environ["PROGRAM"], folder, *dates], env=settings, check=True, timeout=300)
    print(f"{folder}: {len(lists['/pictures']):,} pictures took {time.monotonic() - began:.1f} s")

    rates = {row[0]: row[1:] for row in read_rows(folder, "rates")}
    assert sorted(rates) == sorted(SPECIES), rates
    for name in SPECIES:
        assert [row[1:] for row in read_rows(folder, f"nights-{name}")] == expected[name], name
        visits = sum(row.count("1") for row in expected[name])
        assert rates[name] == [str(visits), str(SITES * NIGHTS), "1.00", "0", "0"], rates[name]

# One night to an occasion makes the widest histories, and weeks leave a night over.
page_size = 1000
for length in [1, 7]:
    folder = f"occasions of {length}"
    began = time.monotonic()
    command = [os.environ["PROGRAM"], folder, *dates, "--occasion", str(length)]
    subprocess.run(command, env=settings, check=True, timeout=300)
    print(f"{folder}: the histories took {time.monotonic() - began:.1f} s")

    starts = range(0, NIGHTS - length + 1, length)
    for name in SPECIES:
        assert read_rows(folder, f"detections-{name}") == [
            [f"site {site:04}", *(max(row[start : start + length]) for start in starts)]
            for site, row in enumerate(expected[name])
        ], name

# This compares the second half of the nights with the first. With no labels at all, each burst may
# be no visit, or as many as three: its first, third and fifth pictures.
HALF = NIGHTS // 2
periods = ["--from", moment(HALF, 0)[:10], "--to", dates[3], "--against", dates[1]]
asked = [word for name in SPECIES for word in ["--species", name]]
for folder in ["labeled", "unlabeled"]:
    if folder == "unlabeled":
        lists["/labels"] = []
    began = time.monotonic()
    command = [os.environ["PROGRAM"], folder, *periods, *asked]
    subprocess.run(command, env=settings, check=True, timeout=300)
    print(f"{folder}: the comparison took {time.monotonic() - began:.1f} s")

    visits, most = HALF // 5 // len(SPECIES), HALF // 5 * 3
    counts = [visits] * 4 + ["same"] if folder == "labeled" else [0, most, 0, most, "open"]
    assert read_rows(folder, "change-by-site") == [
        [name, f"site {site:04}", str(HALF), *map(str, counts)]
        for name in sorted(SPECIES)
        for site in range(SITES)
    ]
    listed = len(read_rows(folder, "review"))
    assert listed == (0 if folder == "labeled" else len(lists["/pictures"])), listed
