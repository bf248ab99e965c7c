// Lemmas about the retention rule.
part of retention

// `days` is the first day of each period that has a log, in order.
proof fn counts_later_days(logs: [FiledLog], period: Period, days: [Int], i: Int) {
  require 0 <= i < days.size
  require every b in 0..days.size {
    every a in 0..b { days[a] < days[b] }
  }

  require every day in days { has_period(logs, period, day) }
  require every log in logs { days.has(period.first_day(log.filed_at)) }
  claim periods_from(logs, period, days[i] + 1) == days.size - 1 - i
  decreases days.size - i

  // No day between this one and the next is counted, and the next is counted once.
  if i + 1 < days.size {
    counts_later_days(logs, period, days, i + 1)
    skips_empty_days(logs, period, days[i] + 1, days[i + 1])
    counts_one_day(logs, period, days[i + 1])
  } else {
    skips_empty_days(logs, period, days[i] + 1, calendar_end + 1)
  }
}

proof fn skips_empty_days(logs: [FiledLog], period: Period, from: Int, to: Int) {
  require from <= to, every day in from..to { not has_period(logs, period, day) }
  claim periods_from(logs, period, from) == periods_from(logs, period, to)
  decreases to - from

  // Go a day at a time.
  if from < to {
    counts_one_day(logs, period, from)
    skips_empty_days(logs, period, from + 1, to)
  }
}

proof fn counts_one_day(logs: [FiledLog], period: Period, day: Int) {
  claim periods_from(logs, period, day)
    == periods_from(logs, period, day + 1) + Int(has_period(logs, period, day))
}

// Dropping logs that aren't kept doesn't change which are, so a night can be split into batches.
pub proof fn same_logs_are_kept(policy: Policy, logs: [FiledLog], left: [FiledLog]) {
  require every log in left { logs.has(log) }
  require every log in logs {
    if policy.should_keep(logs, log) { left.has(log) }
  }

  claim every log in left {
    policy.should_keep(left, log) == policy.should_keep(logs, log)
  }

  same_logs_are_retained(logs, left, :day, policy.days)
  same_logs_are_retained(logs, left, :week, policy.weeks)
  same_logs_are_retained(logs, left, :month, policy.months)
  has_newest(logs)
}

proof fn same_logs_are_retained(logs: [FiledLog], left: [FiledLog], period: Period, count: Int) {
  require every log in left { logs.has(log) }
  require every log in logs {
    if is_retained(logs, log, period, count) { left.has(log) }
  }

  claim every log in left {
    is_retained(left, log, period, count) == is_retained(logs, log, period, count)
  }

  prove every log in left {
    is_retained(left, log, period, count) == is_retained(logs, log, period, count)
  } by {
    same_recent_periods(logs, left, period, count, period.first_day(log.filed_at) + 1)
    period_has_newest(logs, period, period.first_day(log.filed_at))
  }
}

proof fn same_recent_periods(
  logs: [FiledLog],
  left: [FiledLog],
  period: Period,
  count: Int,
  from: Int,
) {
  require every log in left { logs.has(log) }
  require every log in logs {
    if is_retained(logs, log, period, count) { left.has(log) }
  }

  claim min(periods_from(left, period, from), count) == min(periods_from(logs, period, from), count)
  decreases calendar_end + 1 - from

  // Going back from the calendar's end, both lists count the same periods until they have `count`,
  // since the newest log of each of those is retained.
  if from <= calendar_end {
    same_recent_periods(logs, left, period, count, from + 1)
    counts_one_day(logs, period, from)
    counts_one_day(left, period, from)
    period_has_newest(logs, period, from)
  }
}

proof fn period_has_newest(logs: [FiledLog], period: Period, day: Int) {
  claim if has_period(logs, period, day) {
    any log in logs {
      period.first_day(log.filed_at) == day and is_newest_in_period(logs, log, period)
    }
  }

  has_newest(logs.filter(log => period.first_day(log.filed_at) == day))
}

pub proof fn has_newest(logs: [FiledLog]) {
  claim logs.is_empty() or any log in logs {
    every other in logs { other.started_at <= log.started_at }
  }

  if not logs.is_empty() { has_newest(logs[..logs.size - 1]) }
}
