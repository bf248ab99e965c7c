#!/usr/bin/env python3
"""Tries wrapper/archive-run against the built server. Like run.sh, it runs in an empty folder."""
import contextlib
import functools
import http.server
import io
import itertools
import json
import os
import re
import resource
import shutil
import signal
import socket
import socketserver
import struct
import subprocess
import tempfile
import threading
import time
import unittest
import urllib.request
from pathlib import Path

WRAPPER = Path(__file__).resolve().parent.parent / "wrapper/archive-run"
URL = os.environ["URL"]
PASSWORD = "a long password"
job_numbers = itertools.count()
token = ""


def call(method, path, body=None):
    headers = {"Authorization": f"Bearer {token}", "Content-Type": "application/json"}
    data = body and json.dumps(body).encode()
    request = urllib.request.Request(URL + path, data, headers, method=method)
    with urllib.request.urlopen(request) as reply:
        return reply.read()


def wait_for_file(path):
    deadline = time.monotonic() + 60
    while not path.exists():
        assert time.monotonic() < deadline, f"{path} never appeared"
        time.sleep(0.01)


def setUpModule():
    global token
    # If this script was started with one of these ignored, the wrapper would inherit that.
    for number in [signal.SIGHUP, signal.SIGINT, signal.SIGQUIT, signal.SIGTERM]:
        signal.signal(number, signal.default_int_handler)

    settings = {**os.environ, "ADMIN_NAME": "admin", "ADMIN_PASSWORD": PASSWORD}
    with open("server.log", "w") as log:
        server = subprocess.Popen(os.environ["PROGRAM"], env=settings, stdout=log, stderr=log)
    unittest.addModuleCleanup(server.wait)
    unittest.addModuleCleanup(server.terminate)
    retries = ["--retry", "60", "--retry-delay", "1", "--retry-all-errors"]
    subprocess.run(["curl", "-fs", *retries, "-o", os.devnull, f"{URL}/healthz"], check=True)

    login = call("POST", "/login", {"name": "admin", "password": PASSWORD})
    token = json.loads(login)["token"]
    key = call("POST", "/machines/db1/keys", {"password": PASSWORD})
    Path("key").write_text(json.loads(key)["key"])


def with_command(name, script):
    """Returns a PATH on which this command runs this script."""
    command = Path(tempfile.mkdtemp(dir=".")) / name
    command.write_text(f"#!/bin/sh\n{script}\n")
    command.chmod(0o755)
    return f"{command.parent}:{os.environ['PATH']}"


def with_date(date):
    return with_command("date", f"echo {date}")


def with_sleep(script):
    """Returns a PATH on which a sleep for whole seconds runs this script instead."""
    real = shutil.which("sleep")
    return with_command("sleep", f'case $1 in *.*) exec {real} "$1" ;; esac\n{script}')


def without_waits():
    """Returns a PATH on which the wrapper's waits between tries are only noted, for Run.waited."""
    return with_sleep('echo "$1" >>"$TMPDIR.waits"')


@contextlib.contextmanager
def other_server(status, body=b""):
    """Yields the address of a server that isn't the archive, and always gives this reply."""

    class Handler(http.server.BaseHTTPRequestHandler):
        protocol_version = "HTTP/1.1"

        def do_PUT(self):
            self.rfile.read(int(self.headers["Content-Length"]))
            self.send_response(status)
            self.send_header("Location", f"https://localhost{self.path}")
            self.send_header("Content-Length", str(len(body)))
            self.end_headers()
            self.wfile.write(body)

        def log_message(self, *_):
            pass

    with http.server.HTTPServer(("127.0.0.1", 0), Handler) as server:
        threading.Thread(target=server.serve_forever, args=[0.01]).start()
        try:
            yield f"http://127.0.0.1:{server.server_port}"
        finally:
            server.shutdown()


@contextlib.contextmanager
def proxy(*plans):
    """Yields the address of a proxy to the archive, and a list of the connections that it has had.

    Each plan is a function that deals with one connection, and the last one deals with the rest.
    """
    connections = []

    class Handler(socketserver.BaseRequestHandler):
        def handle(self):
            plan = plans[min(len(connections), len(plans) - 1)]
            connections.append(plan)
            with self.request:
                self.request.settimeout(60)
                plan(self.request)

    with socketserver.TCPServer(("127.0.0.1", 0), Handler) as server:
        threading.Thread(target=server.serve_forever, args=[0.01]).start()
        try:
            yield f"http://127.0.0.1:{server.server_address[1]}", connections
        finally:
            server.shutdown()


def forward(client, read=io.BufferedReader.read):
    """Passes a whole request on to the archive, and returns its reply."""
    with client.makefile("rb") as stream:
        head = b"".join(itertools.takewhile(bytes.strip, stream))
        client.sendall(b"HTTP/1.1 100 Continue\r\n\r\n")
        body = read(stream, int(re.search(rb"Content-Length: (\d+)", head)[1]))
    head = head.replace(b"Expect: 100-continue\r\n", b"") + b"Connection: close\r\n\r\n"
    storing = Path(re.search(rb"/jobs/(\w+)", head)[1].decode() + ".storing")  # waits.py reads it.
    storing.touch()
    try:
        with socket.create_connection(("127.0.0.1", int(os.environ["PORT"]))) as archive:
            archive.sendall(head + body)
            return b"".join(iter(lambda: archive.recv(65536), b""))
    finally:
        storing.unlink()


def pass_on(client):
    client.sendall(forward(client))


def reset_on_close(client):
    client.setsockopt(socket.SOL_SOCKET, socket.SO_LINGER, struct.pack("ii", 1, 0))


def reset(client):
    client.recv(10)
    reset_on_close(client)


def cut_request(client, size, end):
    client.recv(size, socket.MSG_WAITALL)
    end(client)


def cut_reply(client, size, end):
    client.sendall(forward(client)[:size])
    end(client)


def refuse(client, status):
    """Replies without reading the body, and so may break the connection too."""
    client.recv(65536)
    client.sendall(b"HTTP/1.1 %d No\r\nContent-Length: 0\r\n\r\n" % status)


def fill_disk():
    """Makes this process's writes to a file fail after 1,000 bytes."""
    signal.signal(signal.SIGXFSZ, signal.SIG_IGN)
    resource.setrlimit(resource.RLIMIT_FSIZE, (1000, 1000))


class Run:
    """Starts a shell script under the wrapper, as a new job with a process group of its own."""

    def __init__(self, script, prepare=None, wrapper=WRAPPER, **settings):
        self.job = f"job{next(job_numbers)}"
        keep = {"days": 7, "weeks": 4, "months": 12}
        call("PUT", f"/jobs/{self.job}", {"machine": "db1", "cron": "* * * * *", "keep": keep})

        self.temporary = Path(self.job).resolve()
        self.temporary.mkdir()
        self.settings = {
            "PATH": os.environ["PATH"],
            "TMPDIR": str(self.temporary),
            "ARCHIVE_URL": URL,
            "ARCHIVE_KEY_FILE": "key",
            **settings,
        }
        self.process = subprocess.Popen(
            [wrapper, self.job, "sh", "-c", script],
            env=self.settings,
            stdin=subprocess.DEVNULL,
            stdout=subprocess.PIPE,
            stderr=subprocess.STDOUT,
            start_new_session=True,
            preexec_fn=prepare,
        )

    def finish(self, timeout=60):
        """Waits for the wrapper, and notes what it printed and what it stored."""
        try:
            self.printed = self.process.communicate(timeout=timeout)[0]
        except subprocess.TimeoutExpired:
            os.killpg(self.process.pid, signal.SIGKILL)
            raise
        self.status = self.process.returncode
        waits = Path(f"{self.temporary}.waits")
        self.waited = sum(map(float, waits.read_text().split())) if waits.exists() else 0
        runs = f"/jobs/{self.job}/runs"
        self.stored = [
            (run["exit_code"], call("GET", f"{runs}/{run['started_at']}/log"))
            for run in json.loads(call("GET", runs))["runs"]
        ]
        return self


class WholeOutput(unittest.TestCase):
    def test_writing_to_dev_stderr_keeps_what_came_before(self):
        run = Run("echo copied the tables; echo oops >/dev/stderr; echo done").finish()
        self.assertEqual(run.stored, [(0, b"copied the tables\noops\ndone\n")])

    def test_the_log_is_all_that_was_written_however_it_was_written(self):
        ways = ["", ">&2", ">/dev/stdout", ">>/dev/stderr", "| tee /dev/stderr >/dev/null"]
        long_line = b"x" * 200_000  # This is more than a pipe holds.
        Path("first").write_bytes(b"\0\xff\r\n")
        Path("second").write_bytes(long_line)
        for first, second in itertools.product(ways, ways):
            with self.subTest(first=first, second=second):
                run = Run(f"cat first {first}; cat second {second}; printf end; exit 3").finish()
                self.assertTrue(run.stored == [(3, b"\0\xff\r\n" + long_line + b"end")])
                self.assertEqual((run.status, run.printed), (3, b""))
                self.assertEqual(list(run.temporary.iterdir()), [])

    def test_a_process_that_the_job_leaves_running_is_not_waited_for_or_harmed(self):
        os.mkfifo("go")
        run = Run("echo started; (read line <go; echo late; echo late; touch survived) &")
        try:
            self.assertEqual(run.finish().stored, [(0, b"started\n")])
        finally:
            Path("go").write_text("\n")
        wait_for_file(Path("survived"))


class StoredOrPrinted(unittest.TestCase):
    def test_a_redirect_to_https_is_not_taken_for_an_upload(self):
        with other_server(301) as url:
            self.assertIn(b"precious\n", Run("echo precious", ARCHIVE_URL=url).finish().printed)

    def test_the_log_is_printed_unless_the_archive_says_that_it_has_it(self):
        # Retries has the statuses that are tried again.
        statuses = [200, 201, 202, 204, 301, 302, 303, 304, 307, 308, 400, 401, 404, 409, 413, 507]
        for status, body in itertools.product(statuses, [b"", b"<h1>Sign in</h1>", b"{}"]):
            with self.subTest(status=status, body=body), other_server(status, body) as url:
                run = Run("echo precious; exit 3", ARCHIVE_URL=url).finish()
                self.assertTrue(run.printed.endswith(b"\nprecious\n"), run.printed)
                self.assertEqual(run.status, 3)

    def test_a_repeat_of_an_upload_counts_as_stored(self):
        # The job uploads its own run first, as if the reply to an earlier try had been lost.
        script = f'"{WRAPPER}" "$(basename "$TMPDIR")" echo precious; echo precious'
        run = Run(script, PATH=with_date("2020-01-01T00:00:00Z")).finish()
        self.assertEqual((run.stored, run.printed), ([(0, b"precious\n")], b""))


class Retries(unittest.TestCase):
    def test_an_upload_outlasts_two_resets(self):
        with proxy(reset, reset, pass_on) as (url, _):
            run = Run("echo hi; exit 3", ARCHIVE_URL=url).finish()
        self.assertEqual((run.status, run.printed, run.stored), (3, b"", [(3, b"hi\n")]))

    def test_a_log_whose_reply_was_lost_is_stored_once_and_not_printed(self):
        with proxy(forward, pass_on) as (url, _):
            run = Run("echo hi; exit 3", ARCHIVE_URL=url).finish()
        self.assertEqual((run.status, run.printed, run.stored), (3, b"", [(3, b"hi\n")]))

    def test_wherever_a_connection_breaks_the_run_is_stored_once_and_nothing_is_printed(self):
        output = b"x" * 2_000_000
        Path("output").write_bytes(output)
        cuts = [(cut_request, size) for size in [0, 1, 100, 5000, 1_000_000]]
        cuts += [(cut_reply, size) for size in [*range(0, 400, 19), -1]]
        for (cut, size), end in itertools.product(cuts, [socket.socket.close, reset_on_close]):
            plan = functools.partial(cut, size=size, end=end)
            with self.subTest(plan=plan), proxy(plan, pass_on) as (url, _):
                run = Run("cat output; exit 3", ARCHIVE_URL=url, PATH=without_waits()).finish()
                self.assertEqual((run.status, run.printed[:200]), (3, b""))
                self.assertTrue(run.stored == [(3, output)])

    def test_every_kind_of_outage_gets_one_minute_and_then_the_log_is_printed_once(self):
        busy = [functools.partial(refuse, status=n) for n in [408, 429, 500, 502, 503, 504]]
        for plans in [[reset], *([plan] for plan in busy), [reset, busy[4]] * 4]:
            with self.subTest(plans=plans), proxy(*plans) as (url, connections):
                self.check_gives_up(url)
                self.assertEqual(len(connections), 7)

        with self.subTest("a TLS handshake is reset"), proxy(reset) as (url, _):
            self.check_gives_up(url.replace("http", "https"))

        with self.subTest("nothing listens"), socket.socket() as unused:
            unused.bind(("127.0.0.1", 0))
            self.check_gives_up(f"http://127.0.0.1:{unused.getsockname()[1]}")

    def check_gives_up(self, url):
        run = Run("echo precious; exit 3", ARCHIVE_URL=url, PATH=without_waits()).finish()
        self.assertEqual((run.status, run.waited, run.stored), (3, 63, []))
        self.assertRegex(run.printed, rb"\Acurl: .*\narchive-run: couldn't .*\nprecious\n\Z")

    def test_a_refusal_is_not_tried_again(self):
        for status, breaks in itertools.product([301, 400, 401, 403, 404, 409, 413, 507], [0, 2]):
            plans = [reset] * breaks + [functools.partial(refuse, status=status), pass_on]
            with self.subTest(status=status, breaks=breaks), proxy(*plans) as (url, connections):
                run = Run("echo precious", ARCHIVE_URL=url, PATH=without_waits()).finish()
                self.assertEqual((len(connections), run.stored), (breaks + 1, []))
                self.assertTrue(run.printed.endswith(b"\nprecious\n"), run.printed)

    def test_with_a_revoked_key_the_log_is_printed_at_once(self):
        key = json.loads(call("POST", "/machines/db1/keys", {"password": PASSWORD}))
        Path("revoked").write_text(key["key"])
        call("DELETE", f"/machines/db1/keys/{key['id']}")
        run = Run("echo precious", ARCHIVE_KEY_FILE="revoked", PATH=without_waits()).finish()
        self.assertEqual((run.waited, run.stored), (0, []))
        self.assertRegex(run.printed, rb"(?s)401.*\nprecious\n\Z")

    def test_each_try_sends_the_same_log_though_a_daemon_goes_on_writing(self):
        os.mkfifo("tried")

        def lose_reply(client):
            forward(client)
            Path("tried").write_text("\n")

        with proxy(lose_reply, pass_on) as (url, _):
            run = Run("echo started; (read line <tried; echo late) &", ARCHIVE_URL=url).finish()
        self.assertEqual((run.printed, run.stored), (b"", [(0, b"started\n")]))


class TemporaryFiles(unittest.TestCase):
    def test_a_job_that_empties_the_temporary_folder_has_its_log_printed(self):
        run = Run('echo precious; rm -rf "$TMPDIR"/*').finish()
        self.assertTrue(run.printed.endswith(b"\nprecious\n"), run.printed)
        self.assertEqual(run.status, 0)

    def test_no_trouble_with_the_files_harms_the_job_or_loses_output_silently(self):
        output = b"".join(b"%d\n" % n for n in range(1, 50_001))
        troubles = {
            "no folder": ("", "", {"TMPDIR": "nowhere"}),
            "removed first": ('rm -r "$TMPDIR"', "", {}),
            "removed last": ("", 'rm -r "$TMPDIR"', {}),
            "full": ("", "", {"prepare": fill_disk}),
        }
        for trouble, status in itertools.product(troubles, [0, 3]):
            with self.subTest(trouble=trouble, status=status):
                before, after, options = troubles[trouble]
                script = f"set -e\n{before}\nseq 50000\n{after}\nexit {status}"
                run = Run(script, **options).finish()
                self.assertEqual(run.status, status)
                if trouble == "full":
                    self.assertEqual(run.stored, [(status, output[:1000])])
                    self.assertIn(b"cut short", run.printed)
                else:
                    self.assertTrue(run.printed.endswith(output), run.printed[:500])


class Environment(unittest.TestCase):
    def test_a_job_gets_its_own_variable_named_log(self):
        run = Run('echo "$log"', log="/var/log/backup").finish()
        self.assertEqual(run.stored, [(0, b"/var/log/backup\n")])

    def test_a_job_gets_every_variable_but_those_named_for_the_archive(self):
        words = set(re.findall(r"\b[A-Za-z_]\w*", WRAPPER.read_text()))
        names = {word for word in words if not word.lower().startswith("archive_")}
        names -= {"self", "script", "prepare", "wrapper", "PATH", "TMPDIR"}  # Run uses these.
        run = Run("env", **dict.fromkeys(names, "mine")).finish()
        [(_, log)] = run.stored
        given = dict(line.split("=", 1) for line in log.decode().splitlines())
        self.assertEqual([name for name in sorted(names) if given.get(name) != "mine"], [])


if __name__ == "__main__":
    unittest.main()
