// Cron expressions, in UTC.
//
// zone.Cron isn't used, because it's due when either day field matches, and SPEC.md asks that a
// slot match every field.
import time
import server/store

// The values that one field of an expression allows, with a bit for each.
data Values { bits: u64 }

fn Values.has(self, value: Int) -> Bool { 0 <= value < 64 and ((@bits >> value) & 1) == 1 }

fn Values.set(edit self, value: Int, is_allowed: Bool) {
  require 0 <= value < 64
  claim every other in 0..64 {
    @has(other) == if other == value { is_allowed } else { (old self).has(other) }
  }

  bit = u64(1) << value
  @bits = if is_allowed { @bits | bit } else { @bits & ~bit }
}

fn Values.add_range(edit self, first: Int, last: Int, step: Int) {
  require 0 <= first <= last < 64 and step > 0
  claim every value in 0..64 {
    @has(value) == ((old self).has(value) or is_in_range(first, last, step, value))
  }

  for value in first..last + 1 {
    if (value - first) % step == 0 { @set(value, true) }
  }
}

spec fn is_in_range(first: Int, last: Int, step: Int, value: Int) -> Bool {
  first <= value <= last and step > 0 and (value - first) % step == 0
}

pub type Cron {
  pub readonly text: Text,
  // Neither day field begins with *. Most cron daemons then run the job when either one matches.
  pub readonly restricts_both_days: Bool,
  minutes: Values,
  hours: Values,
  days: Values,
  months: Values,
  weekdays: Values,  // from 1 for Monday to 7 for Sunday
}

pub Cron is store.Row
pub Cron is Equal

pub table Field | low: u8 | high: u8 | names: Str {
  minute        | 0       | 59       | ""
  hour          | 0       | 23       | ""
  day           | 1       | 31       | ""
  month         | 1       | 12       | "jan feb mar apr may jun jul aug sep oct nov dec"
  weekday       | 0       | 7        | "sun mon tue wed thu fri sat"
}

pub type Invalid = not_five_fields | bad_field(Field) | never_due

table expand_shorthand(text: Str) -> Str? {
  "@hourly"                => "0 * * * *"
  "@daily" or "@midnight"  => "0 0 * * *"
  "@weekly"                => "0 0 * * 0"
  "@monthly"               => "0 0 1 * *"
  "@yearly" or "@annually" => "0 0 1 1 *"
  else                     => none
}

// What five fields mean. The claims on slots are all in terms of `Cron.matches`, so this is written
// without that or its helpers.
spec fn allow(fields: [Str], moment: Moment) -> Bool {
  [minutes, hours, days, months, weekdays] = fields else return false
  seconds = moment.micros().floor_div(1_000_000)
  day = seconds.floor_div(86_400)
  date = time.date_of_epoch_day(day)
  weekday = (day + 4).floor_mod(7)  // 0 is Sunday, and 1970 began on a Thursday.

  moment.micros().floor_mod(60_000_000) == 0
    and time.epoch_day(date) == day  // It's in the years 0 to 9999.
    and lists(:minute, minutes, seconds.floor_mod(3600) / 60)
    and lists(:hour, hours, seconds.floor_mod(86_400) / 3600)
    and lists(:day, days, date.day)
    and lists(:month, months, date.month)
    and (lists(:weekday, weekdays, weekday) or (weekday == 0 and lists(:weekday, weekdays, 7)))
}

// Whether one of the items in a field's text has this value.
spec fn lists(field: Field, text: Str, value: Int) -> Bool {
  any item in text.split(',') { item_has(field, item, value) }
}

spec fn item_has(field: Field, item: Str, value: Int) -> Bool {
  parse_item(field, item) is some((first, last, step)) and is_in_range(first, last, step, value)
}

// Reads five fields, or a shorthand such as @daily.
pub fn parse(text: Str) -> Cron {
  claim if succeeds {
    every moment: Moment { result.matches(moment) == allow(split_fields(text), moment) }
  }

  [minute, hour, day, month, weekday] = split_fields(text) else fail Invalid.not_five_fields
  cron = Cron {
    text: text.trim(),
    restricts_both_days: not day.starts_with("*") and not weekday.starts_with("*"),
    minutes: parse_field(:minute, minute),
    hours: parse_field(:hour, hour),
    days: parse_field(:day, day),
    months: parse_field(:month, month),
    weekdays: parse_field(:weekday, weekday),
  }

  if not cron.has_real_date() { fail Invalid.never_due }
  cron
}

fn split_fields(text: Str) -> List<Str> { (expand_shorthand(text.trim()) else text).words().list() }

// Reads a list such as "1,10-20/2".
fn parse_field(field: Field, text: Str) -> Values {
  claim if succeeds {
    every value in 0..64 {
      result.has(value)
        == if field is :weekday and (value == 0 or value == 7) {
          value == 7 and (lists(field, text, 0) or lists(field, text, 7))
        } else {
          lists(field, text, value)
        }
    }
  }

  var values = Values { bits: 0 }
  items = text.split(',').list()
  for done, item in items {
    invariant every value in 0..64 {
      values.has(value) == any i in 0..done { item_has(field, items[i], value) }
    }

    (first, last, step) = parse_item(field, item) else fail Invalid.bad_field(field)
    values.add_range(first, last, step)
  }

  if field is :weekday and values.has(0) {  // 0 and 7 are both Sunday.
    values.set(0, false)
    values.set(7, true)
  }

  values
}

// Returns the first value, the last value and the step of one item in a list.
fn parse_item(field: Field, item: Str) -> (Int, Int, Int)? {
  claim if result is some((first, last, step)) { 0 <= first <= last < 64 and step > 0 }

  (range, step_text) = item.cut('/')
  step = if step_text is some(digits) { try parse_number(digits) } else { 1 }
  if step == 0 { return none }
  if range == "*" { return (field.low, field.high, step) }

  (first_text, last_text) = range.cut('-')
  first = try parse_value(field, first_text)
  var last = match last_text {
    some(text) => try parse_value(field, text)
    none => if step_text is none { first } else { field.high }
  }

  if field is :weekday and last == 0 and first > 0 { last = 7 }  // as in "fri-sun"
  if first > last { return none }
  (first, last, step)
}

fn parse_value(field: Field, text: Str) -> Int? {
  for position, name in field.names.words().list() {
    if name.equals_no_case_ascii(text) { return field.low + position }
  }

  value = try parse_number(text)
  if field.low <= value <= field.high { value } else { none }
}

fn parse_number(text: Str) -> Int? { Int.of(try text.to_u64()) }

// False if it only names dates like 30 February. A real date falls on every weekday in some year.
fn Cron.has_real_date(self) -> Bool {
  leap_year = 2000
  for month in 1..=12 {
    for day in 1..=time.days_in_month(leap_year, month) {
      if @months.has(month) and @days.has(day) { return true }
    }
  }

  false
}

const micros_per_minute = 60_000_000
const minutes_per_day = 1440

// The days of the years 0 to 9999, counted from 1970.
const first_day = -719_528
const last_day = 2_932_896

// Whether `moment` is the start of a minute that every field allows.
pub fn Cron.matches(self, moment: Moment) -> Bool {
  (date, clock) = (time.date(moment), time.time_of_day(moment))
  time.min_millis <= moment.ms() <= time.max_millis
    and moment.micros().floor_mod(micros_per_minute) == 0
    and @minutes.has(clock.minute)
    and @hours.has(clock.hour)
    and @days.has(date.day)
    and @months.has(date.month)
    and @weekdays.has(date.weekday())
}

// Returns the first matching time after `after`, or none if there's none before the year 10000.
pub fn Cron.next(self, after: Moment) -> Moment? {
  claim if result is some(next) { next > after and @matches(next) }
  claim every moment: Moment {
    if moment > after and @matches(moment) { result is some(next) and next <= moment }
  }

  first_minute = after.micros().floor_div(micros_per_minute) + 1
  for day in max(first_minute.floor_div(minutes_per_day), first_day)..last_day + 1 {
    invariant every moment: Moment {
      if moment > after and @matches(moment) {
        moment.micros() >= day * minutes_per_day * micros_per_minute
      }
    }

    midnight = day * minutes_per_day
    if @first_minute_on(day, max(first_minute - midnight, 0)) is some(minute) {
      return Moment.from_seconds((midnight + minute) * 60)
    }
  }

  none
}

// Returns the day's first matching minute from `from` on. Both count from midnight.
fn Cron.first_minute_on(self, day: time.DayNumber, from: Size) -> Int? {
  claim if result is some(minute) {
    from <= minute < minutes_per_day
      and @matches(Moment.from_seconds((day * minutes_per_day + minute) * 60))
  }

  claim every moment: Moment {
    minute = moment.micros().floor_div(micros_per_minute) - day * minutes_per_day
    if from <= minute < minutes_per_day and @matches(moment) {
      result is some(first) and first <= minute
    }
  }

  date = time.Date.from_day_number(day)
  if not (@days.has(date.day) and @months.has(date.month) and @weekdays.has(date.weekday())) {
    return none
  }

  for minute in from..minutes_per_day {
    if @hours.has(minute / 60) and @minutes.has(minute % 60) { return minute }
  }

  none
}
