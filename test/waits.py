#!/usr/bin/env python3
"""Tries how long wrapper/archive-run waits for the service.

The wrapper's clock and the service's go ten times as fast here. slow/waits.sh runs it in real time.
"""
import concurrent.futures
import contextlib
import functools
import itertools
import os
import random
import shutil
import socket
import time
import unittest
from pathlib import Path

from helpers.proxies import forward, pass_on, proxy, refuse, reset
from helpers.runs import WRAPPER, Run, setUpModule, with_command

IS_REAL_TIME = "REAL_TIME" in os.environ
SPEED = 1 if IS_REAL_TIME else 10


def with_test_clock():
    """Returns a PATH on which sleep and curl go at SPEED, and sleeps are noted for Run.waited.

    The archive itself can't go any faster, so the fast sleep stands still while it stores the log.
    """
    scale = "" if IS_REAL_TIME else "e-1"
    sleep = f'echo "$1" >>"$TMPDIR.waits"; exec {shutil.which("sleep")} "$1{scale}"'
    if not IS_REAL_TIME:
        sleep = f'while [ -e "$TMPDIR.storing" ]; do {shutil.which("sleep")} 0.05; done; {sleep}'
    curl = f"""
        for word; do
          case $last in --*-time | --*-timeout) word=$((word / {SPEED})) ;; esac
          shift; set -- "$@" "$word"; last=$word
        done
        exec {shutil.which("curl")} "$@"
    """
    return f"{with_command('sleep', sleep).split(':')[0]}:{with_command('curl', curl)}"


@contextlib.contextmanager
def switched_off():
    """Yields the address of a port that never answers a connection, since its backlog is full."""
    with socket.create_server(("127.0.0.1", 0), backlog=0) as server:
        with socket.create_connection(server.getsockname()):
            yield f"http://127.0.0.1:{server.getsockname()[1]}"


@contextlib.contextmanager
def frozen():
    """Yields the address of a port that takes connections, and never reads or replies."""
    with socket.create_server(("127.0.0.1", 0)) as server:
        yield f"http://127.0.0.1:{server.getsockname()[1]}"


@contextlib.contextmanager
def following(*plans):
    with proxy(*plans) as (url, _):
        yield url


def without_proc():
    """Returns a copy of the wrapper that finds no /proc, as on a system other than Linux."""
    copy = Path("without-proc").resolve()
    copy.write_text(WRAPPER.read_text().replace("/proc/", "/nowhere/"))
    copy.chmod(0o755)
    return copy


def with_busy_sockets(edit):
    """Returns a folder for the PATH, whose cat has sed edit every tenth listing of the sockets.

    Linux may list a socket twice or not at all, if others come and go while it's listing them.
    """
    cat = f"""
        case $* in */proc/net/tcp*)
          echo >>"$TMPDIR.listings"
          if [ $(($(wc -l <"$TMPDIR.listings") % 10)) = 0 ]; then
            {shutil.which("cat")} "$@" | sed '/^ *[0-9]*: /{edit}'
            exit
          fi
        esac
        exec {shutil.which("cat")} "$@"
    """
    return with_command("cat", cat).split(":")[0]


def reply_late(client):
    reply = forward(client)
    time.sleep(45 / SPEED)
    client.sendall(reply)


def read_steadily(client):
    """Takes four minutes to read the log."""

    def read(stream, size):
        parts = []
        for i in range(240):
            parts.append(stream.read(size * (i + 1) // 240 - size * i // 240))
            time.sleep(1 / SPEED)
        return b"".join(parts)

    client.sendall(forward(client, read))


def fall_silent(client, after):
    after(client)
    time.sleep(200 / SPEED)


def give_up_late(client, end):
    """Does what a proxy in front of a frozen service would."""
    time.sleep(50 / SPEED)
    end(client)


def break_late(client):
    """Reads steadily for two minutes, and then breaks the connection."""
    for _ in range(120):
        client.recv(50_000)
        time.sleep(1 / SPEED)
    reset(client)


class Waits(unittest.TestCase):
    """Each case is the size of a log, a service, and whether the log should be stored there."""

    def cases(self):
        stages = {
            "in the body": lambda client: client.sendall(b"HTTP/1.1 100 Continue\r\n\r\n"),
            "after the body": forward,
            "in the reply": lambda client: client.sendall(forward(client)[:30]),
        }
        ends = {"504": functools.partial(refuse, status=504), "reset": reset}

        # The system's buffers hold all of the smaller logs, long before the service has read them.
        for size in [6, 1_000_000, 24_000_000]:
            yield f"switched off, {size}", size, switched_off(), False
            yield f"frozen, {size}", size, frozen(), False
            for (stage, after), breaks in itertools.product(stages.items(), [0, 6]):
                plans = [reset] * breaks + [functools.partial(fall_silent, after=after)]
                yield f"silent {stage}, try {len(plans)}, {size}", size, following(*plans), False
            for name, end in ends.items():
                plans = [functools.partial(give_up_late, end=end)] * 5 + [pass_on]
                yield f"a late {name}, {size}", size, following(*plans), False

            for breaks in [0, 5]:
                plans = [reset] * breaks + [reply_late]
                yield f"a late reply, try {len(plans)}, {size}", size, following(*plans), True
            if size > 6:
                yield f"a slow upload, {size}", size, following(read_steadily), True

        yield "a slow upload that breaks", 24_000_000, following(break_late, pass_on), True

        for name, edit in {"listed twice": "p", "not listed": "d"}.items():
            busy = WRAPPER, with_busy_sockets(edit)
            yield f"{name}, frozen, 6", 6, frozen(), False, *busy
            yield f"{name}, frozen, 1000000", 1_000_000, frozen(), False, *busy
            yield f"{name}, a slow upload", 1_000_000, following(read_steadily), True, *busy

        wrapper = without_proc()
        yield "no /proc, switched off", 6, switched_off(), False, wrapper
        yield "no /proc, frozen", 6, frozen(), False, wrapper
        yield "no /proc, a late reply", 6, following(reply_late), True, wrapper
        yield "no /proc, a slow upload", 24_000_000, following(read_steadily), True, wrapper

    def test_a_log_is_stored_however_slowly_or_printed_within_three_minutes(self):
        self.output = random.Random(1).randbytes(24_000_000)
        Path("output").write_bytes(self.output)
        self.path = with_test_clock()
        with concurrent.futures.ThreadPoolExecutor(100) as pool:
            checks = {name: pool.submit(self.check, *case) for name, *case in self.cases()}
        for name, check in checks.items():
            with self.subTest(name):
                check.result()

    def check(self, size, service, is_stored, wrapper=WRAPPER, commands=None):
        log = self.output[:size]
        path = f"{commands}:{self.path}" if commands else self.path
        with service as url:
            began = time.monotonic()
            script = f"head -c {size} output; exit 3"
            run = Run(script, wrapper=wrapper, ARCHIVE_URL=url, PATH=path)
            run.finish(timeout=360 if IS_REAL_TIME else 120)
            # At ten times the speed, the time that it takes to start each command would count too.
            seconds = time.monotonic() - began if IS_REAL_TIME else run.waited

        self.assertEqual(run.status, 3)
        self.assertEqual(list(run.temporary.iterdir()), [])
        if is_stored:
            self.assertEqual(run.printed[:200], b"")
            self.assertTrue(run.stored == [(3, log)])
        else:
            self.assertTrue(run.printed.endswith(b":\n" + log), run.printed[:200])
            self.assertLess(seconds, 175)  # A daemon that the job left could add five.


if __name__ == "__main__":
    unittest.main()
