import zone
import ./samples { at, valid }

fn next(text: Str, after: Str) -> Moment? { valid(text).next(at(after)) }

test "the next time is strictly later" {
  expect next("0 2 * * *", "2027-03-01T01:59:59.999999Z") == at("2027-03-01T02:00:00Z")
  expect next("0 2 * * *", "2027-03-01T02:00:00Z") == at("2027-03-02T02:00:00Z")
  expect next("* * * * *", "1969-12-31T23:58:30Z") == at("1969-12-31T23:59:00Z")
}

test "a time has to match both day fields" {
  expect next("0 0 13 * fri", "2027-01-01T00:00:00Z") == at("2027-08-13T00:00:00Z")
  expect valid("0 0 13 * fri").restricts_both_days
  expect not valid(each("0 0 13 * *", "0 0 */2 * fri", "@weekly")).restricts_both_days
}

test "rare dates are found" {
  expect next("0 0 31 * *", "2027-03-31T00:00:00Z") == at("2027-05-31T00:00:00Z")
  expect next("0 0 29 2 *", "2096-03-01T00:00:00Z") == at("2104-02-29T00:00:00Z")
  expect next("0 0 29 feb sun", "2088-03-01T00:00:00Z") == at("2128-02-29T00:00:00Z")
  expect next("* * * * *", "9999-12-31T23:59:00Z") is none
}

test "Sunday has several spellings" {
  weekday = each("0", "7", "SUN", "sat-sun", "6-7", "0-0")
  expect next("0 0 * * {weekday}", "2027-03-06T12:00:00Z") == at("2027-03-07T00:00:00Z")
}

test "a step that's longer than its range allows just the first value" {
  step = each("90", "9223372036854775807")
  expect next("5/{step} * * * *", "2027-03-01T09:05:00Z") == at("2027-03-01T10:05:00Z")
}

test "a bad expression is refused, and its field is named" {
  expect parse(each("", "* * * *", "* * * * * *", "@reboot")) fails :not_five_fields
  minute = each("60", "-1", "+1", "5-4", "*/0", "1,", "1-", "*-5", "1/2/3", "jan", "1e1")
  expect parse("{minute} * * * *") fails :bad_field(:minute)
  expect parse("* 24 * * *") fails :bad_field(:hour)
  expect parse("* * 0 * *") fails :bad_field(:day)
  expect parse("* * * 13 *") fails :bad_field(:month)
  expect parse("* * * * 8") fails :bad_field(:weekday)
  expect parse(each("0 0 30 2 *", "0 0 31 4,6 *")) fails :never_due
}

test "no field makes the parser panic" (text: Text, field: Field) {
  _ = parse_field(field, text) catch _ { return }
}

fn expect_same_as_library(text: Str, from: Moment) {
  theirs = zone.parse_cron(text)
  var moment = from
  for _ in 0..20 {
    expected = theirs.next(zone.Zone.new_utc(), moment)
    if expected is none {
      expect parse(text) fails :never_due
      return
    }

    expect valid(text).next(moment) == expected
    moment = expected else return
  }
}

test "names and shorthands mean what they do in the library" {
  text = each(
    "@hourly",
    "@daily",
    "@midnight",
    "@weekly",
    "@monthly",
    "@yearly",
    "@annually",
    "0 0 * * mon,wed,fri",
    "0 0 * * tue,thu,sat",
    " 0\t0 1 jan,mar,may,jul,sep,nov * ",
    "0 0 1 feb,apr,jun,aug,oct,dec *",
  )

  expect_same_as_library(text, at("2027-03-01T09:00:00Z"))
}

type Item = all | one(u8) | range(u8, u8) | all_by(u8) | range_by(u8, u8, u8) | from_by(u8, u8)

fn item_text(item: Item, low: Int, high: Int) -> Text {
  match item {
    :all => "*"
    :one(a) => "{within_range(a, low, high)}"
    :range(a, b) => {
      (first, last) = (within_range(a, low, high), within_range(b, low, high))
      "{min(first, last)}-{max(first, last)}"
    }
    :all_by(step) => "*/{within_range(step, 1, high)}"
    :range_by(a, b, step) => "{item_text(:range(a, b), low, high)}/{within_range(step, 1, high)}"
    :from_by(a, step) => "{within_range(a, low, high)}/{within_range(step, 1, high)}"
  }
}

fn within_range(n: u8, low: Int, high: Int) -> Int { low + n % (high - low + 1) }

// The library differs on purpose where both day fields are set, so this sets one at a time.
test "times agree with the library's cron" (
  items: [Item; 5],
  extra_minute: Item,
  by_weekday: Bool,
  seconds: u32,
) {
  minutes = "{item_text(items[0], 0, 59)},{item_text(extra_minute, 0, 59)}"
  days = if by_weekday { "*" } else { item_text(items[2], 1, 31) }
  weekdays = if by_weekday { item_text(items[4], 0, 7) } else { "*" }
  text = "{minutes} {item_text(items[1], 0, 23)} {days} {item_text(items[3], 1, 12)} {weekdays}"
  expect_same_as_library(text, Moment.from_seconds(seconds))
}
