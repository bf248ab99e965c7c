import zone
import ./samples { at }

// Logs that are filed under these times, of which the first started last.
fn filed_under(times: [Moment]) -> List<FiledLog> {
  List.filled_by(times.size, i => FiledLog {
    started_at: at("2028-01-01T00:00:00Z") - 1s * i,
    filed_at: times[i],
  })
}

// Returns those of `times`, such as "03-01T10" in 2027, that are kept.
fn kept(days: Count, weeks: Count, months: Count, times: [Str]) -> List<Text> {
  logs = filed_under(times.map(hour => at("2027-{hour}:00:00Z")))
  marks = Policy { days, weeks, months }.keeps(logs)
  var found = List<Text>()
  for i, hour in times {
    if marks[i] { found.push(hour) }
  }

  found
}

test "the newest log of each recent day is kept, and a day with none isn't counted" {
  times = ["03-09T10", "03-09T00", "03-08T23", "03-08T01", "03-02T05", "03-01T05"]
  expect kept(3, 0, 0, times) == ["03-09T10", "03-08T23", "03-02T05"]
}

test "a week runs from Monday to Sunday" {
  times = ["03-09T10", "03-08T00", "03-07T23", "03-01T00", "02-28T23", "02-21T23"]
  expect kept(0, 3, 0, times) == ["03-09T10", "03-07T23", "02-28T23"]
}

test "one log can stand for its day, its week and its month" {
  times = ["03-09T10", "03-08T10", "03-07T10", "03-06T10", "02-27T10", "02-01T00", "01-31T23"]
  expect kept(2, 2, 2, times) == ["03-09T10", "03-08T10", "03-07T10", "02-27T10"]
}

test "the newest log is kept whatever the counts" {
  expect kept(0, 0, 0, ["03-09T10", "03-08T10"]) == ["03-09T10"]
  expect kept(7, 4, 12, []).is_empty()
}

test "logs that tie, or are filed out of order, still keep one for their day" {
  expect kept(2, 0, 0, ["03-09T10", "03-09T10"]) == ["03-09T10"]
  expect kept(2, 0, 0, ["03-08T23", "03-09T00", "03-08T22"]) == ["03-08T23", "03-09T00"]
}

test "the recent days are the calendar's latest, even if a newer log is filed under an earlier one" {
  expect kept(1, 0, 0, ["03-08T00", "03-09T00"]) == ["03-08T00", "03-09T00"]
  expect kept(2, 0, 0, ["03-10T00", "03-01T00", "03-09T00"]) == ["03-10T00", "03-09T00"]
}

test "a week can span two years, and a month of another year is another month" {
  times = [at("2027-01-01T00:00:00Z"), at("2026-12-31T00:00:00Z"), at("2026-01-05T00:00:00Z")]
  expect Policy { days: 0, weeks: 2, months: 0 }.keeps(filed_under(times)) == [true, false, true]
  expect Policy { days: 0, weeks: 0, months: 3 }.keeps(filed_under(times)) == [true, true, true]
}

// The spec's rule, said plainly, for logs in any order. Returns the starts of those that are kept,
// oldest first.
pub fn kept_by_model(policy: Policy, logs: [FiledLog]) -> List<Moment> {
  var chosen = List<Moment>()
  if logs.map(log => log.started_at).max() is some(newest) { chosen.push(newest) }
  for (pattern, count) in [("%F", policy.days), ("%G-%V", policy.weeks), ("%Y-%m", policy.months)] {
    periods = logs.group_by(log => zone.format(pattern, log.filed_at))
    for name in periods.keys().sorted().last_items(count) {
      chosen.push_unique(periods[name].map(log => log.started_at).max() else panic("it has a log"))
    }
  }

  chosen.sorted()
}

pub type Few = Int where 0 <= it <= 5
type Hours = Int where 1 <= it <= 600

test "pruning after every run keeps what the model picks from all of the runs" (
  counts: (Few, Few, Few),
  gaps: List<Hours>,
) {
  policy = Policy { days: counts.0, weeks: counts.1, months: counts.2 }
  var now = at("2026-11-20T00:00:00Z"), all = List<FiledLog>(), logs = List<FiledLog>()
  for gap in gaps {
    now += 1h * gap
    log = FiledLog { started_at: now, filed_at: now }
    all.push(log)
    logs.insert(0, log)
    for i, is_kept in reverse policy.keeps(logs) {
      if not is_kept { _ = logs.remove(i) }
    }
  }

  expect logs.map(log => log.started_at).reversed() == kept_by_model(policy, all)
}
