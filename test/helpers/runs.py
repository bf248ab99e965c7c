"""Runs jobs under wrapper/archive-run. A script that imports setUpModule gets a server for them."""
import itertools
import json
import os
import resource
import shutil
import signal
import subprocess
import tempfile
import time
import unittest
from pathlib import Path

from .archive import URL, add_key, call, log_in, start_server

WRAPPER = Path(__file__).resolve().parents[2] / "wrapper/archive-run"
job_numbers = itertools.count()


def setUpModule():
    # If this script was started with one of these ignored, the wrapper would inherit that.
    for number in [signal.SIGHUP, signal.SIGINT, signal.SIGQUIT, signal.SIGTERM]:
        signal.signal(number, signal.default_int_handler)

    start_server(unittest.addModuleCleanup)
    log_in()
    Path("key").write_text(add_key("db1")["key"])


class Run:
    """Starts a shell script under the wrapper, as a new job with a process group of its own.

    A list of words in place of the script is a command, which is run with no shell.
    """

    def __init__(self, script, prepare=None, wrapper=WRAPPER, stdin=subprocess.DEVNULL, **settings):
        self.job = f"job{next(job_numbers)}"
        keep = {"days": 7, "weeks": 4, "months": 12}
        call("PUT", f"/jobs/{self.job}", {"machine": "db1", "cron": "* * * * *", "keep": keep})

        self.temporary = Path(self.job).resolve()
        self.temporary.mkdir()
        self.settings = {
            "PATH": os.environ["PATH"],
            "TMPDIR": str(self.temporary),
            "ARCHIVE_URL": URL,
            "ARCHIVE_KEY_FILE": "key",
            **settings,
        }
        command = script if isinstance(script, list) else ["sh", "-c", script]
        self.process = subprocess.Popen(
            [wrapper, self.job, *command],
            env=self.settings,
            stdin=stdin,
            stdout=subprocess.PIPE,
            stderr=subprocess.STDOUT,
            start_new_session=True,
            preexec_fn=prepare,
        )

    def finish(self, timeout=60):
        """Waits for the wrapper, and notes what it printed and what it stored."""
        try:
            self.printed = self.process.communicate(timeout=timeout)[0]
        except subprocess.TimeoutExpired:
            os.killpg(self.process.pid, signal.SIGKILL)
            raise
        self.status = self.process.returncode
        waits = Path(f"{self.temporary}.waits")
        self.waited = sum(map(float, waits.read_text().split())) if waits.exists() else 0
        runs = f"/jobs/{self.job}/runs"
        self.stored = [
            (run["exit_code"], call("GET", f"{runs}/{run['started_at']}/log"))
            for run in json.loads(call("GET", runs))["runs"]
        ]
        return self


def wait_for_file(path):
    deadline = time.monotonic() + 60
    while not path.exists():
        assert time.monotonic() < deadline, f"{path} never appeared"
        time.sleep(0.01)


def with_command(name, script):
    """Returns a PATH on which this command runs this script."""
    command = Path(tempfile.mkdtemp(dir=".")) / name
    command.write_text(f"#!/bin/sh\n{script}\n")
    command.chmod(0o755)
    return f"{command.parent}:{os.environ['PATH']}"


def with_date(date):
    return with_command("date", f"echo {date}")


def with_sleep(script):
    """Returns a PATH on which a sleep for whole seconds runs this script instead."""
    real = shutil.which("sleep")
    return with_command("sleep", f'case $1 in *.*) exec {real} "$1" ;; esac\n{script}')


def without_waits():
    """Returns a PATH on which the wrapper's waits between tries are only noted, for Run.waited."""
    return with_sleep('echo "$1" >>"$TMPDIR.waits"')


def limit_files(size):
    """Makes this process's writes to a file fail after this many bytes, as on a full disk."""
    signal.signal(signal.SIGXFSZ, signal.SIG_IGN)
    resource.setrlimit(resource.RLIMIT_FSIZE, (size, size))
