#!/usr/bin/env python3
"""Tries the built server's alerts with a real receiver. Like run.sh, it runs in an empty folder."""
import http.server
import json
import os
import queue
import subprocess
import threading
import unittest
import urllib.request
from pathlib import Path

URL = os.environ["URL"]
PASSWORD = "a long password"
PATH = "/hooks/s3cret/?room=ops%20team"
KEEP = {"days": 1, "weeks": 0, "months": 0}


def call(method, path, body, token=""):
    headers = {"Authorization": f"Bearer {token}", "Content-Type": "application/json"}
    request = urllib.request.Request(URL + path, json.dumps(body).encode(), headers, method=method)
    with urllib.request.urlopen(request) as reply:
        return json.load(reply)


def settings(address):
    return {**os.environ, "ADMIN_NAME": "admin", "ADMIN_PASSWORD": PASSWORD, "ALERT_URL": address}


class Receiver(http.server.BaseHTTPRequestHandler):
    status = 500
    tries = queue.Queue()

    def do_POST(self):
        body = self.rfile.read(int(self.headers["Content-Length"]))
        status = self.status
        self.send_response(status, self.path)  # Some servers quote the path in a refusal.
        self.end_headers()
        self.wfile.write(self.path.encode())
        self.tries.put((self.path, status, body))

    def log_message(self, *_):
        pass


class Alerts(unittest.TestCase):
    def start(self, address):
        with open("server.log", "a") as log:
            server = subprocess.Popen(
                os.environ["PROGRAM"], env=settings(address), stdout=log, stderr=log
            )
        self.addCleanup(server.wait)
        self.addCleanup(server.kill)
        retries = ["--retry", "60", "--retry-delay", "1", "--retry-all-errors"]
        subprocess.run(["curl", "-fs", *retries, "-o", os.devnull, f"{URL}/healthz"], check=True)
        return server

    def test_an_invalid_address_stops_the_start_and_is_not_printed(self):
        for address in ["chat", "ftp://chat", "http://", "http://chat:99999", "http://chat/a/.."]:
            with self.subTest(address):
                env = {**settings(f"{address}/s3cret"), "DATA": "unused"}
                run = subprocess.run(
                    os.environ["PROGRAM"], env=env, capture_output=True, timeout=60
                )
                self.assertEqual(run.returncode, 2)
                self.assertIn(b"ALERT_URL", run.stderr)
                self.assertNotIn(b"s3cret", run.stdout + run.stderr)
                self.assertFalse(Path("unused").exists())

    def test_alerts_reach_a_private_address_in_order_after_a_kill(self):
        receiver = http.server.ThreadingHTTPServer(("127.0.0.1", 0), Receiver)
        threading.Thread(target=receiver.serve_forever, daemon=True).start()
        self.addCleanup(receiver.server_close)
        self.addCleanup(receiver.shutdown)
        address = f"http://localhost:{receiver.server_port}{PATH}"
        server = self.start(address)

        token = call("POST", "/login", {"name": "admin", "password": PASSWORD})["token"]
        key = call("POST", "/machines/db1/keys", {"password": PASSWORD}, token)["key"]
        call("PUT", "/jobs/backup", {"machine": "db1", "cron": "@yearly", "keep": KEEP}, token)
        for day, code in [(1, 2), (2, 0)]:
            call("PUT", f"/jobs/backup/runs/2020-01-0{day}T00:00:00Z?exit_code={code}", "log", key)

        tries = [Receiver.tries.get(timeout=60) for _ in range(2)]
        server.kill()
        server.wait()
        Receiver.status = 204
        self.start(address)
        while json.loads(tries[-1][2])["event"] == "opened":
            tries.append(Receiver.tries.get(timeout=60))

        self.assertEqual({path for path, _, _ in tries}, {PATH})
        self.assertEqual(len({body for _, _, body in tries[:-1]}), 1)
        self.assertEqual([status for _, status, _ in tries[-3:]], [500, 204, 204])
        log = Path("server.log").read_text()
        self.assertIn("wasn't delivered", log)
        self.assertNotIn("s3cret", log)


if __name__ == "__main__":
    unittest.main()
