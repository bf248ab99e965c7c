// A job's slots. Changing its expression or pausing it leaves the earlier slots as they were, so a
// log that arrives late still finds the slot that it was meant for.
import time
import server/store
import ./cron { Cron }

// A time during which one expression was in force. The current one has no `until`.
data Span { cron: Cron, after: Moment, until: Moment? }

fn Span.covers(self, moment: Moment) -> Bool { @after < moment <= (@until else moment) }

fn Span.has_slot(self, moment: Moment) -> Bool { @covers(moment) and @cron.matches(moment) }

fn Span.next(self, after: Moment) -> Moment? {
  claim if result is some(next) { next > after and @has_slot(next) }
  claim every moment: Moment {
    if moment > after and @has_slot(moment) { result is some(next) and next <= moment }
  }

  if @until is some(until) and until <= after { return none }
  next = try @cron.next(max(after, @after))
  if @covers(next) { next } else { none }
}

pub type Schedule { spans: List<Span> = [] }
pub Schedule is store.Row
pub Schedule is Equal

// Returns a schedule that has no slots.
pub fn Schedule.new() -> Schedule {
  claim every moment: Moment { not result.has_slot(moment) }

  Schedule {}
}

pub fn Schedule.has_slot(self, moment: Moment) -> Bool { @spans.any(span => span.has_slot(moment)) }

// Makes the slots after `now` those of `cron`.
pub fn Schedule.follow(edit self, cron: Cron, now: Moment) {
  claim every moment: Moment {
    @has_slot(moment)
      == if moment <= now { (old self).has_slot(moment) } else { cron.matches(moment) }
  }

  if @is_following(cron, now) { return }  // Saving the same job again mustn't grow its row.
  @stop(now)
  @spans.push(Span { cron, after: now, until: none })
}

fn Schedule.is_following(self, cron: Cron, now: Moment) -> Bool {
  current = @spans.last() else return false
  current.cron == cron
    and current.after <= now
    and current.until is none
    and @spans[..@spans.size - 1].all(span => span.until is some(until) and until <= now)
}

// Leaves no slot after `now`.
pub fn Schedule.stop(edit self, now: Moment) {
  claim every moment: Moment {
    @has_slot(moment) == (moment <= now and (old self).has_slot(moment))
  }

  for edit span in @spans { span.until = min(span.until else now, now) }
}

// Returns the first slot after `after`.
pub fn Schedule.next(self, after: Moment) -> Moment? {
  claim if result is some(next) { next > after and @has_slot(next) }
  claim every moment: Moment {
    if moment > after and @has_slot(moment) { result is some(next) and next <= moment }
  }

  @spans.filter_map(span => span.next(after)).min()
}

// Returns the slot that a run fills: the latest one at or before its start, unless that slot's
// grace period was over by then. Cron and the wrapper read the same clock, so a run is never early.
pub fn Schedule.slot_for(self, started_at: Moment, grace: Duration) -> Moment? {
  claim if result is some(slot) {
    @has_slot(slot) and slot <= started_at and started_at - slot < grace
  }

  claim every moment: Moment {
    if @has_slot(moment) and moment <= started_at and started_at - moment < grace {
      result is some(slot) and moment <= slot
    }
  }

  var minute = started_at.round_down(1m)
  while started_at - minute < grace and minute.ms() >= time.min_millis {
    invariant minute.ms() < time.min_millis or minute.micros().floor_mod(60_000_000) == 0

    if @has_slot(minute) { return minute }
    minute -= 1m
  }

  none
}
