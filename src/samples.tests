// Helpers that make plain values for tests. Those that need a running server are in scenes.tests.
import time
import ./cron { Cron }
import ./job { Definition }
import ./retention { Count, Policy }

pub fn at(text: Str) -> Moment { time.parse(text) else panic("a test's time is valid") }

// Counts hours from the start of 2027-03-01, which is a Monday and the first of a month.
pub fn hour(n: Int) -> Moment { at("2027-03-01T00:00:00Z") + 1h * n }

pub fn valid(text: Str) -> Cron {
  cron.parse(text) catch _ { panic("a test's expression is valid") }
}

// Keeps this many days, and no weeks or months.
pub fn only_days(count: Count) -> Policy { Policy { days: count, weeks: 0, months: 0 } }

// A job on the machine db1.
pub fn definition_of(
  expression: Str,
  grace: Duration = 10m,
  keep: Policy = only_days(1),
  is_paused: Bool = false,
) -> Definition {
  grace_seconds = grace.seconds()
  Definition { machine: "db1", cron: valid(expression), grace_seconds, keep, is_paused }
}
