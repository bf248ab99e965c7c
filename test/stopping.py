#!/usr/bin/env python3
"""Tries wrapper/archive-run with signals."""
import contextlib
import itertools
import os
import signal
import socket
import subprocess
import time
import unittest
from pathlib import Path

from helpers.proxies import pass_on, proxy, reset
from helpers.runs import WRAPPER, Run, setUpModule, wait_for_file, with_sleep

# The wrapper has to outlast every signal but these.
OTHER_SIGNALS = [
    *"CHLD CONT STOP TSTP TTIN TTOU URG WINCH".split(),  # They end no process.
    *"KILL BUS FPE ILL SEGV SYS TRAP".split(),  # They can't be caught, or report a crash.
    *"IO PWR STKFLT RTMIN RTMAX".split(),  # Not every system has them.
]
STOP_SIGNALS = [number for number in signal.Signals if number.name[3:] not in OTHER_SIGNALS]


def take_turns():
    """Puts this process and its children on one processor, where none cuts in when it's woken."""
    os.sched_setaffinity(0, {min(os.sched_getaffinity(0))})
    os.sched_setscheduler(0, os.SCHED_BATCH, os.sched_param(0))


def stopped_at_each_line():
    """Yields each line's number, and a copy of the wrapper whose group gets one TERM just there.

    The process that gets there pauses first, so that the others can get ahead of it.
    """
    stop = 'if mkdir "$TMPDIR.stopped" 2>/dev/null; then sleep 0.05; kill -s TERM 0; fi\n'
    lines = WRAPPER.read_text().splitlines(keepends=True)
    for i, line in enumerate(lines):
        if line.strip()[:1] in ["", "#"] or lines[i - 1].endswith(("|\n", "&&\n")):
            continue
        copy = Path(f"stopped-at-{i + 1}").resolve()
        copy.write_text("".join([*lines[:i], stop, *lines[i:]]))
        copy.chmod(0o755)
        if subprocess.run(["sh", "-n", copy], stderr=subprocess.DEVNULL).returncode == 0:
            yield i + 1, copy


def is_running(group):
    """Says whether a process of this group is left, other than one that's waiting to be reaped."""
    for stat in Path("/proc").glob("[0-9]*/stat"):
        with contextlib.suppress(FileNotFoundError, ProcessLookupError):
            state, _, its_group = stat.read_bytes().rpartition(b")")[2].split()[:3]
            if int(its_group) == group and state != b"Z":
                return True
    return False


class Stopping(unittest.TestCase):
    def test_a_job_that_is_stopped_with_its_wrapper_has_its_log_stored(self):
        run = Run('echo stuck; touch "$TMPDIR/ready"; exec sleep 30')
        wait_for_file(run.temporary / "ready")
        os.killpg(run.process.pid, signal.SIGTERM)  # as `timeout` or a shutdown does
        self.assertEqual(run.finish().stored, [(143, b"stuck\n")])

    def test_a_job_that_is_stopped_for_a_stack_dump_has_its_log_stored(self):
        for number in [signal.SIGQUIT, signal.SIGUSR1, signal.SIGUSR2, signal.SIGALRM]:
            with self.subTest(signal=number.name):
                run = Run('echo hi; : >"$TMPDIR.ready"; exec sleep 30')
                wait_for_file(Path(f"{run.temporary}.ready"))
                os.killpg(run.process.pid, number)  # as `timeout -s` does
                self.assertEqual(run.finish().stored, [(128 + number, b"hi\n")])
                self.assertEqual(list(run.temporary.iterdir()), [])

    def test_a_job_that_goes_on_after_a_stack_dump_has_all_of_its_log_stored(self):
        run = Run("""
            exec 2>/dev/null
            trap 'echo dump; dumped=yes' QUIT
            : >"$TMPDIR/ready"
            until [ "$dumped" ]; do sleep 0.01; done
            echo finished
        """)
        wait_for_file(run.temporary / "ready")
        os.killpg(run.process.pid, signal.SIGQUIT)
        self.assertEqual(run.finish().stored, [(0, b"dump\nfinished\n")])

    def test_a_job_that_is_stopped_at_once_on_a_busy_machine_has_its_log_stored(self):
        for _ in range(5):
            run = Run("echo working; kill -s TERM 0", prepare=take_turns)
            self.assertEqual(run.finish().stored, [(143, b"working\n")])

    def test_a_signal_at_any_line_loses_no_output_and_leaves_no_process(self):
        script = 'trap "" TERM; : >"$TMPDIR.began"; echo precious; exit 3'
        for line, wrapper in stopped_at_each_line():
            with self.subTest(line=line):
                run = Run(script, wrapper=wrapper).finish()
                deadline = time.monotonic() + 60
                while is_running(run.process.pid):
                    if time.monotonic() > deadline:
                        os.killpg(run.process.pid, signal.SIGKILL)
                        self.fail("a process was left behind")
                    time.sleep(0.01)

                if Path(f"{run.temporary}.began").exists():
                    self.assertEqual((run.status, list(run.temporary.iterdir())), (3, []))
                    if run.stored != [(3, b"precious\n")]:
                        self.assertEqual(run.stored, [])
                        self.assertTrue(run.printed.endswith(b"\nprecious\n"), run.printed)

    def test_a_signal_during_the_job_loses_nothing_that_it_writes(self):
        for number, send in itertools.product(STOP_SIGNALS, [os.killpg, os.kill]):
            with self.subTest(signal=number.name, send=send.__name__):
                run = Run(f"""
                    exec 2>/dev/null
                    trap 'echo cleaned up; exit 7' {number.value}
                    echo working
                    : >"$TMPDIR/ready"
                    until [ -e "$TMPDIR/go" ]; do sleep 0.01; done
                    echo finished
                """)
                wait_for_file(run.temporary / "ready")
                send(run.process.pid, number)
                (run.temporary / "go").touch()
                status, end = (7, b"cleaned up\n") if send is os.killpg else (0, b"finished\n")
                self.assertEqual(run.finish().stored, [(status, b"working\n" + end)])
                self.assertEqual(run.status, status)

    def test_a_signal_during_the_upload_has_the_log_printed(self):
        for number in STOP_SIGNALS:
            with self.subTest(signal=number.name), socket.create_server(("127.0.0.1", 0)) as silent:
                url = f"http://127.0.0.1:{silent.getsockname()[1]}"
                run = Run("echo precious; exit 3", ARCHIVE_URL=url)
                silent.settimeout(60)
                with silent.accept()[0]:
                    os.killpg(run.process.pid, number)
                    self.assertTrue(run.finish().printed.endswith(b"\nprecious\n"), run.printed)
                    self.assertEqual(run.status, 3)

    def test_a_signal_between_tries_ends_them_only_if_it_goes_to_the_group(self):
        path = with_sleep(': >"$TMPDIR/waiting"; until [ -e "$TMPDIR/go" ]; do sleep 0.01; done')
        for number, send in itertools.product(STOP_SIGNALS, [os.killpg, os.kill]):
            with self.subTest(signal=number.name, send=send), proxy(reset, pass_on) as (url, _):
                run = Run("echo precious; exit 3", ARCHIVE_URL=url, PATH=path)
                wait_for_file(run.temporary / "waiting")
                send(run.process.pid, number)
                (run.temporary / "go").touch()
                self.assertEqual(run.finish().status, 3)
                if send is os.killpg:
                    self.assertTrue(run.printed.endswith(b"\nprecious\n"), run.printed)
                    self.assertEqual(run.stored, [])
                else:
                    self.assertEqual((run.printed, run.stored), (b"", [(3, b"precious\n")]))


if __name__ == "__main__":
    unittest.main()
