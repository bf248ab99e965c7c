// Grandfather-father-son retention: which of a job's logs are kept.
import json { Json }
import time { Date }

pub type Count = Int where 0 <= it <= 10_000

// How many days, weeks and months keep a log. Only those that have one are counted.
pub data Policy is Json { days: Count, weeks: Count, months: Count }

type Period = day | week | month

// Names the period that a moment is in, by its first date in UTC.
fn Period.around(self, moment: Moment) -> Date {
  date = time.date(moment)
  match self {
    :day => date
    :week => date.monday()
    :month => date.with_day(1)
  }
}

// `filed_at` has the time that each of a job's logs is filed under, with the newest log first.
// Returns whether each is kept.
pub fn Policy.keeps(self, filed_at: [Moment]) -> List<Bool> {
  claim result.size == filed_at.size
  claim if not filed_at.is_empty() { result[0] }
  claim every log in 1..filed_at.size {
    result[log]
      == (is_retained(filed_at, log, :day, @days)
        or is_retained(filed_at, log, :week, @weeks)
        or is_retained(filed_at, log, :month, @months))
  }

  daily = newest_of_each(filed_at, :day, @days)
  weekly = newest_of_each(filed_at, :week, @weeks)
  monthly = newest_of_each(filed_at, :month, @months)
  List.filled_by(filed_at.size, log => log == 0 or daily[log] or weekly[log] or monthly[log])
}

// No newer log is in the same period.
spec fn is_newest_in_period(filed_at: [Moment], log: Int, period: Period) -> Bool {
  0 <= log < filed_at.size and every newer in 0..log {
    period.around(filed_at[newer]) != period.around(filed_at[log])
  }
}

// How many periods the logs that are newer than this one are in.
spec fn newer_periods(filed_at: [Moment], log: Int, period: Period) -> Int {
  range_list(0, log).count(newer => is_newest_in_period(filed_at, newer, period))
}

spec fn is_retained(filed_at: [Moment], log: Int, period: Period, count: Int) -> Bool {
  is_newest_in_period(filed_at, log, period) and newer_periods(filed_at, log, period) < count
}

// Marks the newest log of each of the latest `count` periods.
fn newest_of_each(filed_at: [Moment], period: Period, count: Count) -> List<Bool> {
  claim result.size == filed_at.size
  claim every log in 0..filed_at.size { result[log] == is_retained(filed_at, log, period, count) }
  claim result.count(is_marked => is_marked) <= count

  var seen = Set<Date>(), marks = List<Bool>()
  for log, moment in filed_at {
    invariant marks.size == log
    invariant seen.size == newer_periods(filed_at, log, period)
    invariant every date: Date {
      seen.has(date) == any newer in 0..log { period.around(filed_at[newer]) == date }
    }

    invariant every newer in 0..log { marks[newer] == is_retained(filed_at, newer, period, count) }
    invariant marks.count(is_marked => is_marked) == min(seen.size, count)

    date = period.around(moment)
    marks.push(not seen.has(date) and seen.size < count)
    seen.add(date)
  }

  marks
}
