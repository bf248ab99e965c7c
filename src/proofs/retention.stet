// Lemmas about the retention rule.
part of retention

// `days` is the first day of each period that has a log, in order.
proof fn counts_later_days(logs: [FiledLog], period: Period, days: [Int], i: Int) {
  require 0 <= i < days.size
  require every b in 0..days.size {
    every a in 0..b { days[a] < days[b] }
  }

  require every day in days { has_period(logs, period, day) }
  require every log in logs { days.has(period.first_day(log.filed_at)) }
  claim periods_from(logs, period, days[i] + 1) == days.size - 1 - i
  decreases days.size - i

  if i + 1 < days.size {
    counts_later_days(logs, period, days, i + 1)
    skips_empty_days(logs, period, days[i] + 1, days[i + 1])
    counts_one_day(logs, period, days[i + 1])
  } else {
    skips_empty_days(logs, period, days[i] + 1, calendar_end + 1)
  }
}

proof fn skips_empty_days(logs: [FiledLog], period: Period, from: Int, to: Int) {
  require from <= to, every day in from..to { not has_period(logs, period, day) }
  claim periods_from(logs, period, from) == periods_from(logs, period, to)
  decreases to - from

  if from < to {
    counts_one_day(logs, period, from)
    skips_empty_days(logs, period, from + 1, to)
  }
}

proof fn counts_one_day(logs: [FiledLog], period: Period, day: Int) {
  claim periods_from(logs, period, day)
    == periods_from(logs, period, day + 1) + Int(has_period(logs, period, day))
}
