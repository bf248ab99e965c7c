#!/usr/bin/env python3
"""Tries wrapper/archive-run against the built server. Like run.sh, it runs in an empty folder."""
import functools
import itertools
import os
import re
import socket
import tempfile
import unittest
from pathlib import Path

from helpers.archive import add_key, call
from helpers.proxies import cut_reply, cut_request, forward, other_server, pass_on, proxy, refuse
from helpers.proxies import reset, reset_on_close
from helpers.runs import WRAPPER, Run, limit_files, setUpModule, wait_for_file, with_command
from helpers.runs import with_date, without_waits


class Command(unittest.TestCase):
    def test_a_job_reads_the_input_of_its_wrapper(self):
        with tempfile.TemporaryFile() as lines:
            lines.write(b"one\ntwo\n")
            lines.seek(0)
            self.assertEqual(Run(["cat"], stdin=lines).finish().stored, [(0, b"one\ntwo\n")])

    def test_a_command_that_is_not_found_is_stored_as_a_failed_run(self):
        run = Run(["no-such-command"]).finish()
        [(status, log)] = run.stored
        self.assertEqual((run.status, status), (127, 127))
        self.assertIn(b"not found", log)

    def test_a_command_may_have_the_name_of_one_of_the_wrappers_functions(self):
        names = re.findall(r"(?m)^(\w+)\(\)", WRAPPER.read_text())
        self.assertIn("upload", names)
        for name in names:
            with self.subTest(name):
                run = Run([name], PATH=with_command(name, "echo mine")).finish()
                self.assertEqual((run.stored, run.printed), ([(0, b"mine\n")], b""))

    def test_without_a_command_the_usage_is_printed(self):
        run = Run([]).finish()
        self.assertEqual((run.status, run.stored), (2, []))
        self.assertEqual(run.printed, b"usage: archive-run JOB COMMAND [ARGUMENT...]\n")


class WholeOutput(unittest.TestCase):
    def test_writing_to_dev_stderr_keeps_what_came_before(self):
        run = Run("echo copied the tables; echo oops >/dev/stderr; echo done").finish()
        self.assertEqual(run.stored, [(0, b"copied the tables\noops\ndone\n")])

    def test_the_log_is_all_that_was_written_however_it_was_written(self):
        ways = ["", ">&2", ">/dev/stdout", ">>/dev/stderr", "| tee /dev/stderr >/dev/null"]
        long_line = b"x" * 200_000  # This is more than a pipe holds.
        Path("first").write_bytes(b"\0\xff\r\n")
        Path("second").write_bytes(long_line)
        for first, second in itertools.product(ways, ways):
            with self.subTest(first=first, second=second):
                run = Run(f"cat first {first}; cat second {second}; printf end; exit 3").finish()
                self.assertTrue(run.stored == [(3, b"\0\xff\r\n" + long_line + b"end")])
                self.assertEqual((run.status, run.printed), (3, b""))
                self.assertEqual(list(run.temporary.iterdir()), [])

    def test_a_process_that_the_job_leaves_running_is_not_waited_for_or_harmed(self):
        os.mkfifo("go")
        run = Run("echo started; (read line <go; echo late; echo late; touch survived) &")
        try:
            self.assertEqual(run.finish().stored, [(0, b"started\n")])
        finally:
            Path("go").write_text("\n")
        wait_for_file(Path("survived"))


class StoredOrPrinted(unittest.TestCase):
    def test_a_redirect_to_https_is_not_taken_for_an_upload(self):
        with other_server(301) as url:
            self.assertIn(b"precious\n", Run("echo precious", ARCHIVE_URL=url).finish().printed)

    def test_the_log_is_printed_unless_the_archive_says_that_it_has_it(self):
        # Retries has the statuses that are tried again.
        statuses = [200, 201, 202, 204, 301, 302, 303, 304, 307, 308, 400, 401, 404, 409, 413, 507]
        for status, body in itertools.product(statuses, [b"", b"<h1>Sign in</h1>", b"{}"]):
            with self.subTest(status=status, body=body), other_server(status, body) as url:
                run = Run("echo precious; exit 3", ARCHIVE_URL=url).finish()
                self.assertTrue(run.printed.endswith(b"\nprecious\n"), run.printed)
                self.assertEqual(run.status, 3)

    def test_without_its_key_file_a_job_still_runs_and_has_its_log_printed(self):
        run = Run("echo hi; exit 3", ARCHIVE_KEY_FILE="nowhere").finish()
        self.assertTrue(run.printed.endswith(b"\nhi\n"), run.printed)
        self.assertEqual((run.status, run.stored), (3, []))

    def test_a_repeat_of_an_upload_counts_as_stored(self):
        # The job uploads its own run first, as if the reply to an earlier try had been lost.
        script = f'"{WRAPPER}" "$(basename "$TMPDIR")" echo precious; echo precious'
        run = Run(script, PATH=with_date("2020-01-01T00:00:00Z")).finish()
        self.assertEqual((run.stored, run.printed), ([(0, b"precious\n")], b""))


class Retries(unittest.TestCase):
    def test_an_upload_outlasts_two_resets(self):
        with proxy(reset, reset, pass_on) as (url, _):
            run = Run("echo hi; exit 3", ARCHIVE_URL=url).finish()
        self.assertEqual((run.status, run.printed, run.stored), (3, b"", [(3, b"hi\n")]))

    def test_a_log_whose_reply_was_lost_is_stored_once_and_not_printed(self):
        with proxy(forward, pass_on) as (url, _):
            run = Run("echo hi; exit 3", ARCHIVE_URL=url).finish()
        self.assertEqual((run.status, run.printed, run.stored), (3, b"", [(3, b"hi\n")]))

    def test_wherever_a_connection_breaks_the_run_is_stored_once_and_nothing_is_printed(self):
        output = b"x" * 2_000_000
        Path("output").write_bytes(output)
        cuts = [(cut_request, size) for size in [0, 1, 100, 5000, 1_000_000]]
        cuts += [(cut_reply, size) for size in [*range(0, 400, 19), -1]]
        for (cut, size), end in itertools.product(cuts, [socket.socket.close, reset_on_close]):
            plan = functools.partial(cut, size=size, end=end)
            with self.subTest(plan=plan), proxy(plan, pass_on) as (url, _):
                run = Run("cat output; exit 3", ARCHIVE_URL=url, PATH=without_waits()).finish()
                self.assertEqual((run.status, run.printed[:200]), (3, b""))
                self.assertTrue(run.stored == [(3, output)])

    def test_every_kind_of_outage_gets_one_minute_and_then_the_log_is_printed_once(self):
        busy = [functools.partial(refuse, status=n) for n in [408, 429, 500, 502, 503, 504]]
        for plans in [[reset], *([plan] for plan in busy), [reset, busy[4]] * 4]:
            with self.subTest(plans=plans), proxy(*plans) as (url, connections):
                self.check_gives_up(url)
                self.assertEqual(len(connections), 7)

        with self.subTest("a TLS handshake is reset"), proxy(reset) as (url, _):
            self.check_gives_up(url.replace("http", "https"))

        with self.subTest("nothing listens"), socket.socket() as unused:
            unused.bind(("127.0.0.1", 0))
            self.check_gives_up(f"http://127.0.0.1:{unused.getsockname()[1]}")

    def check_gives_up(self, url):
        run = Run("echo precious; exit 3", ARCHIVE_URL=url, PATH=without_waits()).finish()
        self.assertEqual((run.status, run.waited, run.stored), (3, 63, []))
        self.assertRegex(run.printed, rb"\Acurl: .*\narchive-run: couldn't .*\nprecious\n\Z")

    def test_a_refusal_is_not_tried_again(self):
        for status, breaks in itertools.product([301, 400, 401, 403, 404, 409, 413, 507], [0, 2]):
            plans = [reset] * breaks + [functools.partial(refuse, status=status), pass_on]
            with self.subTest(status=status, breaks=breaks), proxy(*plans) as (url, connections):
                run = Run("echo precious", ARCHIVE_URL=url, PATH=without_waits()).finish()
                self.assertEqual((len(connections), run.stored), (breaks + 1, []))
                self.assertTrue(run.printed.endswith(b"\nprecious\n"), run.printed)

    def test_with_a_revoked_key_the_log_is_printed_at_once(self):
        key = add_key("db1")
        Path("revoked").write_text(key["key"])
        call("DELETE", f"/machines/db1/keys/{key['id']}")
        run = Run("echo precious", ARCHIVE_KEY_FILE="revoked", PATH=without_waits()).finish()
        self.assertEqual((run.waited, run.stored), (0, []))
        self.assertRegex(run.printed, rb"(?s)401.*\nprecious\n\Z")

    def test_each_try_sends_the_same_log_though_a_daemon_goes_on_writing(self):
        os.mkfifo("tried")

        def lose_reply(client):
            forward(client)
            Path("tried").write_text("\n")

        with proxy(lose_reply, pass_on) as (url, _):
            run = Run("echo started; (read line <tried; echo late) &", ARCHIVE_URL=url).finish()
        self.assertEqual((run.printed, run.stored), (b"", [(0, b"started\n")]))


class TemporaryFiles(unittest.TestCase):
    def test_a_job_that_empties_the_temporary_folder_has_its_log_printed(self):
        run = Run('echo precious; rm -rf "$TMPDIR"/*').finish()
        self.assertTrue(run.printed.endswith(b"\nprecious\n"), run.printed)
        self.assertEqual(run.status, 0)

    def test_no_trouble_with_the_files_harms_the_job_or_loses_output_silently(self):
        output = b"".join(b"%d\n" % n for n in range(1, 50_001))
        troubles = {
            "no folder": ("", "", {"TMPDIR": "nowhere"}),
            "removed first": ('rm -r "$TMPDIR"', "", {}),
            "removed last": ("", 'rm -r "$TMPDIR"', {}),
            "full": ("", "", {"prepare": lambda: limit_files(1000)}),
        }
        for trouble, status in itertools.product(troubles, [0, 3]):
            with self.subTest(trouble=trouble, status=status):
                before, after, options = troubles[trouble]
                script = f"set -e\n{before}\nseq 50000\n{after}\nexit {status}"
                run = Run(script, **options).finish()
                self.assertEqual(run.status, status)
                if trouble == "full":
                    self.assertEqual(run.stored, [(status, output[:1000])])
                    self.assertIn(b"cut short", run.printed)
                else:
                    self.assertTrue(run.printed.endswith(output), run.printed[:500])


class Environment(unittest.TestCase):
    def test_a_job_gets_its_own_variable_named_log(self):
        run = Run('echo "$log"', log="/var/log/backup").finish()
        self.assertEqual(run.stored, [(0, b"/var/log/backup\n")])

    def test_a_job_gets_every_variable_but_those_named_for_the_archive(self):
        words = set(re.findall(r"\b[A-Za-z_]\w*", WRAPPER.read_text()))
        names = {word for word in words if not word.lower().startswith("archive_")}
        names -= {"self", "script", "prepare", "wrapper", "PATH", "TMPDIR"}  # Run uses these.
        run = Run("env", **dict.fromkeys(names, "mine")).finish()
        [(_, log)] = run.stored
        given = dict(line.split("=", 1) for line in log.decode().splitlines())
        self.assertEqual([name for name in sorted(names) if given.get(name) != "mine"], [])


if __name__ == "__main__":
    unittest.main()
