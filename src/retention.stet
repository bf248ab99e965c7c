// Grandfather-father-son retention: which of a job's logs are kept.
part proofs/retention

import json { Json }
import time

pub type Count = Int where 0 <= it <= 10_000

// How many days, weeks and months keep a log. Only those that have one are counted.
pub data Policy is Json { days: Count, weeks: Count, months: Count }

// A log counts toward the periods that `filed_at` is in, and is as new as its start.
pub data FiledLog { started_at: Moment, filed_at: Moment }

type Period = day | week | month

// ## The rule
// It's for logs in any order, and calls none of the code below.

pub spec fn Policy.should_keep(self, logs: [FiledLog], log: FiledLog) -> Bool {
  logs.all(other => other.started_at <= log.started_at)
    or is_retained(logs, log, :day, @days)
    or is_retained(logs, log, :week, @weeks)
    or is_retained(logs, log, :month, @months)
}

// The log is the newest in its period, and fewer than `count` later periods have a log.
spec fn is_retained(logs: [FiledLog], log: FiledLog, period: Period, count: Int) -> Bool {
  is_newest_in_period(logs, log, period)
    and periods_from(logs, period, period.first_day(log.filed_at) + 1) < count
}

spec fn is_newest_in_period(logs: [FiledLog], log: FiledLog, period: Period) -> Bool {
  every other in logs {
    if period.first_day(other.filed_at) == period.first_day(log.filed_at) {
      other.started_at <= log.started_at
    }
  }
}

// How many of the periods that begin on day `from` or later have a log.
spec fn periods_from(logs: [FiledLog], period: Period, from: Int) -> Int {
  range_list(from, calendar_end + 1).count(day => has_period(logs, period, day))
}

spec fn has_period(logs: [FiledLog], period: Period, first_day: Int) -> Bool {
  any log in logs { period.first_day(log.filed_at) == first_day }
}

// Days are counted from 1970, in UTC. The calendar has the years 0 to 9999.
const calendar_start = -719_528
const calendar_end = 2_932_896
const a_monday = 4

spec fn Period.first_day(self, moment: Moment) -> Int {
  day = max(calendar_start, min(moment.micros().floor_div(86_400_000_000), calendar_end))
  match self {
    :day => day
    :week => max(calendar_start, day - (day - a_monday).floor_mod(7))
    :month => day + 1 - time.date_of_epoch_day(day).day
  }
}

pub spec fn is_newest_first(logs: [FiledLog]) -> Bool {
  every older in 0..logs.size {
    every newer in 0..older { logs[newer].started_at > logs[older].started_at }
  }
}

// ## The code

// Returns whether each of a job's logs is kept.
pub fn Policy.keeps(self, logs: [FiledLog]) -> List<Bool> {
  proved require is_newest_first(logs)
  claim result.size == logs.size
  claim every i, log in logs { result[i] == @should_keep(logs, log) }

  daily = newest_of_each(logs, :day, @days)
  weekly = newest_of_each(logs, :week, @weeks)
  monthly = newest_of_each(logs, :month, @months)
  List.filled_by(logs.size, i => i == 0 or daily[i] or weekly[i] or monthly[i])
}

// Marks the newest log of each of the latest `count` periods.
fn newest_of_each(logs: [FiledLog], period: Period, count: Count) -> List<Bool> {
  proved require is_newest_first(logs)
  claim result.size == logs.size
  claim every i, log in logs { result[i] == is_retained(logs, log, period, count) }
  claim result.count(is_marked => is_marked) <= count

  latest = latest_periods(logs, period, count)
  var waiting = copy latest, marks = List<Bool>()
  for i, log in logs {
    invariant marks.size == i
    invariant every day: Int {
      waiting.has(day)
        == (latest.has(day)
          and every newer in 0..i { period.first_day(logs[newer].filed_at) != day })
    }

    invariant every newer in 0..i {
      marks[newer] == is_retained(logs, logs[newer], period, count)
    }

    invariant marks.count(is_marked => is_marked) + waiting.size == latest.size

    marks.push(not waiting.is_empty() and waiting.swap_remove(period.around(log.filed_at)))
  }

  marks
}

// These go by the calendar and not by the logs' order, since a longer grace period can file a newer
// log under an earlier day.
fn latest_periods(logs: [FiledLog], period: Period, count: Count) -> Set<Int> {
  claim result.size <= count
  claim every day: Int {
    result.has(day)
      == (has_period(logs, period, day) and periods_from(logs, period, day + 1) < count)
  }

  var days = logs.map(log => period.around(log.filed_at))
  days.dedup()  // Neighbors usually share a period, so this leaves little to sort.
  days.sort()
  days.dedup()
  prove every day: Int { days.has(day) == has_period(logs, period, day) }
  prove every i, day in days { periods_from(logs, period, day + 1) == days.size - 1 - i } by {
    counts_later_days(logs, period, days, i)
  }

  Set.of(days.last_items(count))
}

// Names the period that a moment is in, by the number of its first day.
fn Period.around(self, moment: Moment) -> Int {
  claim result == @first_day(moment)

  date = time.date(moment)
  first = match self {
    :day => date
    :week => date.monday()
    :month => date.with_day(1)
  }

  first.day_number()
}
