#!/usr/bin/env python3
# Runs the built program against servers that are slow in ways that a fake can't be.
import concurrent.futures
import http.server
import json
import os
import socket
import subprocess
import threading
import time

SERVICE = {"at": "2026-07-06T14:00:00+12:00", "found": "working", "pictures": 1}
RULING = {"person": "eru", "role": "expert", "at": SERVICE["at"], "species": ["stoat"]}
LISTS = {
    "/deployments": {
        "id": "d",
        "site": "ridge",
        "start": "2026-07-01T09:00:00+12:00",
        "services": [SERVICE],
    },
    "/pictures": {"id": "p", "deployment": "d", "taken_at": "2026-07-02T22:00:00+12:00"},
    "/labels": {"id": 1, "picture": "p", **RULING},
}


# The page of labels arrives steadily over 35 seconds.
class Servers(http.server.BaseHTTPRequestHandler):
    def do_GET(self):
        body = json.dumps({"items": [LISTS[self.path]], "next": None}).encode()
        self.send_response(200)
        self.send_header("Content-Length", str(len(body)))
        self.end_headers()
        try:
            for byte in body:
                time.sleep(35 / len(body) if self.path == "/labels" else 0)
                self.wfile.write(bytes([byte]))
        except ConnectionError:
            pass  # The program gave up on this try.

    def log_message(self, *_):
        pass


server = http.server.ThreadingHTTPServer(("127.0.0.1", int(os.environ["PORT"])), Servers)
threading.Thread(target=server.serve_forever, daemon=True).start()
URL = f"http://127.0.0.1:{server.server_port}"


def start(folder, timeout, labels_url=URL):
    options = ["--from", "2026-07-01", "--to", "2026-07-05", "--timeout", timeout]
    return subprocess.Popen(
        [os.environ["PROGRAM"], folder, *options],
        env={**os.environ, "CAMERAS_URL": URL, "LABELS_URL": labels_url},
        stdout=subprocess.DEVNULL,
        stderr=subprocess.PIPE,
        text=True,
    )


def a_slow_page_is_read():
    run = start("patient", "1m")
    _, message = run.communicate(timeout=300)
    assert run.returncode == 0, message
    with open("patient/nights-stoat.csv", encoding="utf-8-sig") as file:
        assert file.read().splitlines()[1] == "ridge,0,1,0,0,0"


def running_out_of_time_gives_just_the_limit():
    run = start("hasty", "2s")
    _, message = run.communicate(timeout=300)
    assert run.returncode == 3 and not os.path.exists("hasty"), message
    assert message == (
        "nights: label server: can't read /labels: "
        "a page didn't arrive within 2 seconds, but --timeout can allow longer\n"
    ), message


# Left to itself, the HTTP library gives up on a handshake after 10 seconds.
def a_slow_handshake_is_waited_for():
    with socket.create_server(("127.0.0.1", 0)) as listener:
        listener.settimeout(30)
        run = start("secure", "1m", f"https://127.0.0.1:{listener.getsockname()[1]}")
        try:
            connection, _ = listener.accept()
            began = time.monotonic()
            while connection.recv(65536):
                pass
            assert time.monotonic() - began > 15
        finally:
            run.kill()
            run.wait()


cases = [
    a_slow_page_is_read,
    running_out_of_time_gives_just_the_limit,
    a_slow_handshake_is_waited_for,
]
with concurrent.futures.ThreadPoolExecutor(len(cases)) as pool:
    for outcome in [pool.submit(case) for case in cases]:
        outcome.result()
