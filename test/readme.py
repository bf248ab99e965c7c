#!/usr/bin/env python3
"""Runs the examples in README.md, in order. Like run.sh, it runs in an empty folder."""
import os
import re
import subprocess
import unittest
from pathlib import Path

TOP = Path(__file__).resolve().parent.parent

# A reader waits for the service by eye, and stops it afterward.
WAIT = """
trap 'kill $!; wait' EXIT
curl -fs --retry 60 --retry-delay 1 --retry-all-errors -o /dev/null "$URL/healthz"
"""
LOOK = "api /jobs/backup/runs/$started_at/log"


class Examples(unittest.TestCase):
    def test_they_store_show_and_delete_a_log(self):
        Path("tmp").mkdir()
        Path("tmp/main").symlink_to(os.environ["PROGRAM"])
        Path("wrapper").symlink_to(TOP / "wrapper")
        start, *rest = re.findall(r"(?s)```sh\n(.*?)```", (TOP / "README.md").read_text())
        script = "".join([start, WAIT, *rest, LOOK]).replace(":8080", f":{os.environ['PORT']}")
        run = subprocess.run(
            ["sh", "-ec", script],
            env={**os.environ, "HOME": os.getcwd()},
            capture_output=True,
            text=True,
            timeout=120,
        )

        self.assertEqual(run.returncode, 0, run.stderr)
        self.assertNotIn("archive-run:", run.stderr)
        self.assertIn('all done\n{"missing":[],"next":null}', run.stdout)
        self.assertEqual(re.findall(r'"error":"(\w+)"', run.stdout), ["deleted"])


if __name__ == "__main__":
    unittest.main()
