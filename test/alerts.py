#!/usr/bin/env python3
"""Tries the built server's alerts with a real receiver. Like run.sh, it runs in an empty folder."""
import http.server
import json
import os
import queue
import subprocess
import threading
import unittest
from pathlib import Path

from helpers.archive import add_key, call, environment, log_in, start_server

PATH = "/hooks/s3cret/?room=ops%20team"
KEEP = {"days": 1, "weeks": 0, "months": 0}


class Receiver(http.server.BaseHTTPRequestHandler):
    status = 500
    tries = queue.Queue()

    def do_POST(self):
        body = self.rfile.read(int(self.headers["Content-Length"]))
        status = self.status
        self.send_response(status, self.path)  # Some servers quote the path in a refusal.
        self.end_headers()
        self.wfile.write(self.path.encode())
        self.tries.put((self.path, status, body))

    def log_message(self, *_):
        pass


class Alerts(unittest.TestCase):
    def test_an_invalid_address_stops_the_start_and_is_not_printed(self):
        for address in ["chat", "ftp://chat", "http://", "http://chat:99999", "http://chat/a/.."]:
            with self.subTest(address):
                env = environment(ALERT_URL=f"{address}/s3cret", DATA="unused")
                run = subprocess.run(
                    os.environ["PROGRAM"], env=env, capture_output=True, timeout=60
                )
                self.assertEqual(run.returncode, 2)
                self.assertIn(b"ALERT_URL", run.stderr)
                self.assertNotIn(b"s3cret", run.stdout + run.stderr)
                self.assertFalse(Path("unused").exists())

    def test_alerts_reach_a_private_address_in_order_after_a_kill(self):
        receiver = http.server.ThreadingHTTPServer(("127.0.0.1", 0), Receiver)
        threading.Thread(target=receiver.serve_forever, daemon=True).start()
        self.addCleanup(receiver.server_close)
        self.addCleanup(receiver.shutdown)
        address = f"http://localhost:{receiver.server_port}{PATH}"
        server = start_server(self.addCleanup, ALERT_URL=address)

        log_in()
        key = add_key("db1")["key"]
        call("PUT", "/jobs/backup", {"machine": "db1", "cron": "@yearly", "keep": KEEP})
        for day, code in [(1, 2), (2, 0)]:
            call("PUT", f"/jobs/backup/runs/2020-01-0{day}T00:00:00Z?exit_code={code}", "log", key)

        tries = [Receiver.tries.get(timeout=60) for _ in range(2)]
        server.kill()
        server.wait()
        Receiver.status = 204
        start_server(self.addCleanup, ALERT_URL=address)
        while json.loads(tries[-1][2])["event"] == "opened":
            tries.append(Receiver.tries.get(timeout=60))

        self.assertEqual({path for path, _, _ in tries}, {PATH})
        self.assertEqual(len({body for _, _, body in tries[:-1]}), 1)
        self.assertEqual([status for _, status, _ in tries[-3:]], [500, 204, 204])
        log = Path("server.log").read_text()
        self.assertIn("wasn't delivered", log)
        self.assertNotIn("s3cret", log)


if __name__ == "__main__":
    unittest.main()
