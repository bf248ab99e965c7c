#!/usr/bin/env python3
"""Tries wrapper/archive-run with logs around the service's limit."""
import itertools
import json
import os
import random
import re
import time
import unittest
from pathlib import Path

from helpers.archive import call
from helpers.proxies import forward, pass_on, proxy
from helpers.runs import Run, limit_files, setUpModule, with_date

MIB = 1 << 20


class LongLogs(unittest.TestCase):
    @classmethod
    def setUpClass(cls):
        # This repeats at an odd length, so a part that's taken from the wrong place doesn't match.
        cls.output = random.Random(1).randbytes(1_000_003) * 315
        Path("long").write_bytes(cls.output)
        cls.addClassCleanup(os.remove, "long")

    def check_log(self, log, size):
        """Checks that this is all of the first `size` bytes, or their ends and a true count."""
        if size <= 256 * MIB:
            return self.assertTrue(log == self.output[:size])
        self.assertTrue(log.startswith(self.output[: 100 * MIB]))
        self.assertTrue(log.endswith(self.output[size - 100 * MIB : size]))
        note = b"\narchive-run: %d bytes left out\n" % (size - 200 * MIB)
        self.assertEqual(log[100 * MIB : -100 * MIB][:100], note)

    def test_a_log_of_any_size_is_stored_whole_or_says_what_it_lacks(self):
        for size in [0, 1, 200 * MIB + 1, 256 * MIB, 256 * MIB + 1, 300 * MIB]:
            with self.subTest(size=size):
                run = Run(f"head -c {size} long; exit 3").finish()
                [(status, log)] = run.stored
                self.check_log(log, size)
                self.assertEqual((status, run.status), (3, 3))
                self.assertEqual(len(run.printed.splitlines()), int(size > 256 * MIB))

    def test_a_log_that_cannot_be_uploaded_is_printed_as_it_would_have_been_stored(self):
        troubles = [("", {"ARCHIVE_KEY_FILE": os.devnull}), ('rm -r "$TMPDIR"', {})]
        for size, (after, settings) in itertools.product([256 * MIB, 256 * MIB + 1], troubles):
            with self.subTest(size=size, after=after):
                run = Run(f"head -c {size} long\n{after}\nexit 3", **settings).finish()
                self.check_log(re.split(rb"couldn't upload .*\n", run.printed, maxsplit=1)[1], size)
                self.assertEqual((run.status, run.stored), (3, []))

    def test_a_job_that_fills_the_disk_has_the_ends_of_what_fit_stored(self):
        def fill_disk():
            limit_files(280 * MIB)
            os.dup2(os.open("/dev/full", os.O_WRONLY), 2)

        run = Run("cat long; exit 3", prepare=fill_disk).finish()
        [(status, log)] = run.stored
        self.check_log(log, 280 * MIB)
        self.assertEqual((status, run.status), (3, 3))

    def test_a_retry_sends_the_same_ends_though_a_daemon_goes_on_writing(self):
        os.mkfifo("tried-long")

        def lose_reply(client):
            forward(client)
            Path("tried-long").write_text("\n")

        script = f"head -c {300 * MIB} long; (read line <tried-long; echo late) &"
        with proxy(lose_reply, pass_on) as (url, _):
            run = Run(script, ARCHIVE_URL=url).finish()
        [(_, log)] = run.stored
        self.check_log(log, 300 * MIB)
        self.assertEqual(len(run.printed.splitlines()), 1)

    def test_a_log_one_byte_over_the_limit_is_shortened_and_fills_its_slot(self):
        # A new job's first slot is still to come, so this machine's clock is a little ahead.
        slot = time.strftime("%Y-%m-%dT%H:%M", time.gmtime(time.time() + 180))
        run = Run("head -c 268435457 /dev/zero; exit 3", PATH=with_date(f"{slot}:02Z")).finish()
        log = bytes(104_857_600) + b"\narchive-run: 58720257 bytes left out\n" + bytes(104_857_600)
        self.assertEqual([(status, len(log)) for status, log in run.stored], [(3, 209_715_238)])
        self.assertTrue(run.stored == [(3, log)])
        self.assertRegex(run.printed, rb"\Aarchive-run: .* shortened.*\n\Z")
        self.assertEqual(run.status, 3)
        [record] = json.loads(call("GET", f"/jobs/{run.job}/runs"))["runs"]
        self.assertEqual(record["slot"], f"{slot}:00.000Z")


if __name__ == "__main__":
    unittest.main()
