import ./samples { at, valid }

fn hourly_from(start: Str) -> Schedule {
  var schedule = Schedule()
  schedule.follow(valid("@hourly"), at(start))
  schedule
}

test "a schedule has no slots from before it began" {
  schedule = hourly_from("2027-03-01T09:00:00Z")
  expect schedule.next(at("2020-01-01T00:00:00Z")) == at("2027-03-01T10:00:00Z")
  expect schedule.slot_for(at("2027-03-01T09:00:01Z"), 1h) is none
}

test "a run fills the latest slot, if it starts within the grace period" {
  schedule = hourly_from("2027-03-01T09:00:00Z")
  ten = at("2027-03-01T10:00:00Z")
  expect schedule.slot_for(ten - 1us, 10m) is none
  expect schedule.slot_for(each(ten, ten + 1s, ten + 10m - 1us), 10m) == ten
  expect schedule.slot_for(ten + 10m, 10m) is none
  expect schedule.slot_for(ten + 61m, 24h) == ten + 1h
}

test "a new expression leaves the earlier slots alone" {
  var schedule = hourly_from("2027-03-01T09:00:00Z")
  schedule.follow(valid("30 * * * *"), at("2027-03-01T11:00:00Z"))
  expect schedule.next(at("2027-03-01T10:00:00Z")) == at("2027-03-01T11:00:00Z")
  expect schedule.next(at("2027-03-01T11:00:00Z")) == at("2027-03-01T11:30:00Z")
  expect schedule.next(at("2027-03-01T11:30:00Z")) == at("2027-03-01T12:30:00Z")
  expect schedule.slot_for(at("2027-03-01T10:45:00Z"), 1h) == at("2027-03-01T10:00:00Z")
}

test "a pause has no slots" {
  var schedule = hourly_from("2027-03-01T09:00:00Z")
  schedule.stop(at("2027-03-01T10:30:00Z"))
  expect schedule.next(at("2027-03-01T10:00:00Z")) is none
  schedule.follow(valid("@hourly"), at("2027-03-05T00:10:00Z"))
  expect schedule.next(at("2027-03-01T10:00:00Z")) == at("2027-03-05T01:00:00Z")
}

test "a change made after the clock was set back replaces all that follows it" {
  var schedule = hourly_from("2027-03-01T09:00:00Z")
  schedule.follow(valid("15 * * * *"), at("2027-03-01T12:00:00Z"))
  schedule.follow(valid("@daily"), at("2027-03-01T10:30:00Z"))
  expect schedule.next(at("2027-03-01T10:00:00Z")) == at("2027-03-02T00:00:00Z")
}

test "following the same expression again adds nothing" {
  var schedule = hourly_from("2027-03-01T09:00:00Z")
  schedule.follow(valid("@daily"), at("2027-03-01T10:00:00Z"))
  before = copy schedule
  schedule.follow(valid("@daily"), at(each("2027-03-01T10:00:00Z", "2027-04-01T00:00:00Z")))
  expect schedule == before
}
