#!/usr/bin/env python3
"""Tries how long wrapper/archive-run waits for the service, using wrapper.py's helpers.

The wrapper's clock and the service's go ten times as fast here. slow/waits.sh runs it in real time.
"""
import concurrent.futures
import contextlib
import os
import random
import shutil
import socket
import time
import unittest
from pathlib import Path

from wrapper import Run, forward, proxy, setUpModule, with_command

IS_REAL_TIME = "REAL_TIME" in os.environ
SPEED = 1 if IS_REAL_TIME else 10


def with_test_clock():
    """Returns a PATH on which sleep and curl go at SPEED, and each sleep is noted for Run.waited."""
    scale = "" if IS_REAL_TIME else "e-1"
    sleep = f'echo "$1" >>"$TMPDIR.waits"; exec {shutil.which("sleep")} "$1{scale}"'
    curl = f"""
        for word; do
          case $last in --*-time | --*-timeout) word=$((word / {SPEED})) ;; esac
          shift; set -- "$@" "$word"; last=$word
        done
        exec {shutil.which("curl")} "$@"
    """
    return f"{with_command('sleep', sleep).split(':')[0]}:{with_command('curl', curl)}"


@contextlib.contextmanager
def switched_off():
    """Yields the address of a port that never answers a connection, since its backlog is full."""
    with socket.create_server(("127.0.0.1", 0), backlog=0) as server:
        with socket.create_connection(server.getsockname()):
            yield f"http://127.0.0.1:{server.getsockname()[1]}"


@contextlib.contextmanager
def frozen():
    """Yields the address of a port that takes connections, and never reads or replies."""
    with socket.create_server(("127.0.0.1", 0)) as server:
        yield f"http://127.0.0.1:{server.getsockname()[1]}"


@contextlib.contextmanager
def following(*plans):
    with proxy(*plans) as (url, _):
        yield url


def reply_late(client):
    reply = forward(client)
    time.sleep(45 / SPEED)
    client.sendall(reply)


def read_steadily(client):
    """Takes four minutes to read the log."""

    def read(stream, size):
        parts = []
        for i in range(240):
            parts.append(stream.read(size * (i + 1) // 240 - size * i // 240))
            time.sleep(1 / SPEED)
        return b"".join(parts)

    client.sendall(forward(client, read))


class Waits(unittest.TestCase):
    """Each case is the size of a log, a service, and whether the log should be stored there."""

    def cases(self):
        yield "switched off", 6, switched_off(), False
        yield "frozen", 6, frozen(), False
        yield "a late reply", 6, following(reply_late), True
        yield "a slow upload", 24_000_000, following(read_steadily), True

    def test_a_log_is_stored_however_slowly_or_printed_within_three_minutes(self):
        self.output = random.Random(1).randbytes(24_000_000)
        Path("output").write_bytes(self.output)
        self.path = with_test_clock()
        with concurrent.futures.ThreadPoolExecutor(100) as pool:
            checks = {name: pool.submit(self.check, *case) for name, *case in self.cases()}
        for name, check in checks.items():
            with self.subTest(name):
                check.result()

    def check(self, size, service, is_stored):
        log = self.output[:size]
        with service as url:
            began = time.monotonic()
            run = Run(f"head -c {size} output; exit 3", ARCHIVE_URL=url, PATH=self.path)
            run.finish(timeout=360 if IS_REAL_TIME else 120)
            # At ten times the speed, the time that it takes to start each command would count too.
            seconds = time.monotonic() - began if IS_REAL_TIME else run.waited

        self.assertEqual(run.status, 3)
        self.assertEqual(list(run.temporary.iterdir()), [])
        if is_stored:
            self.assertEqual(run.printed[:200], b"")
            self.assertTrue(run.stored == [(3, log)])
        else:
            self.assertTrue(run.printed.endswith(b":\n" + log), run.printed[:200])
            self.assertLess(seconds, 175)  # A daemon that the job left could add five.


if __name__ == "__main__":
    unittest.main()
