// Grandfather-father-son retention: which of a job's logs are kept.
import json { Json }
import time { Date }

pub type Count = Int where 0 <= it <= 10_000

// How many days, weeks and months keep a log. Only those that have one are counted.
pub data Policy is Json { days: Count, weeks: Count, months: Count }

type Period = day | week | month

// Names the period that a moment is in, by its first date in UTC.
fn Period.around(self, moment: Moment) -> Date {
  date = time.date(moment)
  match self {
    :day => date
    :week => date.monday()
    :month => date.with_day(1)
  }
}

// `filed_at` has the time that each of a job's logs is filed under, with the newest log first.
// Returns whether each is kept.
pub fn Policy.keeps(self, filed_at: [Moment]) -> List<Bool> {
  claim result.size == filed_at.size
  claim if not filed_at.is_empty() { result[0] }
  claim every log in 1..filed_at.size {
    result[log]
      == (is_retained(filed_at, log, :day, @days)
        or is_retained(filed_at, log, :week, @weeks)
        or is_retained(filed_at, log, :month, @months))
  }

  daily = newest_of_each(filed_at, :day, @days)
  weekly = newest_of_each(filed_at, :week, @weeks)
  monthly = newest_of_each(filed_at, :month, @months)
  List.filled_by(filed_at.size, log => log == 0 or daily[log] or weekly[log] or monthly[log])
}

// No newer log is in the same period.
spec fn is_newest_in_period(filed_at: [Moment], log: Int, period: Period) -> Bool {
  0 <= log < filed_at.size and every newer in 0..log {
    period.around(filed_at[newer]) != period.around(filed_at[log])
  }
}

// How many later periods have a log.
spec fn later_periods(filed_at: [Moment], log: Int, period: Period) -> Int {
  if not 0 <= log < filed_at.size { return 0 }
  range_list(0, filed_at.size).count(other => {
    is_newest_in_period(filed_at, other, period)
      and period.around(filed_at[other]) > period.around(filed_at[log])
  })
}

spec fn is_retained(filed_at: [Moment], log: Int, period: Period, count: Int) -> Bool {
  is_newest_in_period(filed_at, log, period) and later_periods(filed_at, log, period) < count
}

// Marks the newest log of each of the latest `count` periods. Those go by the calendar, and not by
// the logs' order, since a longer grace period can file a newer log under an earlier day.
fn newest_of_each(filed_at: [Moment], period: Period, count: Count) -> List<Bool> {
  claim result.size == filed_at.size
  claim every log in 0..filed_at.size { result[log] == is_retained(filed_at, log, period, count) }
  claim result.count(is_marked => is_marked) <= count

  periods = filed_at.map(moment => period.around(moment))
  var waiting = Set.of(Set.of(periods).keys().sorted().last_items(count)), marks = List<Bool>()
  for date in periods { marks.push(waiting.swap_remove(date)) }
  marks
}
