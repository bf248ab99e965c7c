// A job: what the team has said about it, and the slots that follow from that.
part upgrades/job

import server/store
import ./cron { Cron }
import ./retention { Policy }
import ./schedule { Schedule }

const name_letters = ascii_set("abcdefghijklmnopqrstuvwxyz0123456789-_.")

// The name of a job or a machine. It's safe in a URL and in a file's name.
pub type Name = Text
  where is_name(it), "must be 1 to 253 of a-z, 0-9, '-', '_' and '.', with no '.' first"

fn is_name(text: Str) -> Bool {
  1 <= text.size <= 253 and not text.starts_with(".") and text.bytes.all(c => name_letters.has(c))
}

// From a minute to 31 days.
pub type GraceSeconds = Int where 60 <= it <= 2_678_400

pub data Definition {
  machine: Name,
  cron: Cron,
  grace_seconds: GraceSeconds,
  keep: Policy,
  is_paused: Bool,
}

// A time at which the grace period was made longer, and what it had been until then.
data Extension { at: Moment, earlier_grace: Duration }

pub type Job {
  pub readonly definition: Definition,
  pub readonly schedule: Schedule,
  // Every slot up to this time is recorded as filled or missing.
  pub readonly checked_through: Moment,
  extensions: List<Extension> = [],
}

pub Job is store.Row
pub Job is Equal

// Whether a job with this definition is due at `moment`.
spec fn Definition.is_due(self, moment: Moment) -> Bool { not @is_paused and @cron.matches(moment) }

pub fn Job.new(definition: Definition, now: Moment) -> Job {
  claim result.definition == definition and result.checked_through == now
  claim every moment: Moment {
    result.schedule.has_slot(moment) == (moment > now and definition.is_due(moment))
  }

  claim every slot: Moment, time: Moment {
    result.is_past_grace(slot, time) == (slot + result.grace() <= time)
  }

  var schedule = Schedule()
  if not definition.is_paused { schedule.follow(definition.cron, now) }
  Job { definition, schedule, checked_through: now }
}

pub fn Job.redefine(edit self, definition: Definition, now: Moment) {
  claim @definition == definition
  claim every moment: Moment {
    @schedule.has_slot(moment)
      == if moment <= now { (old @schedule).has_slot(moment) } else { definition.is_due(moment) }
  }

  // No slot passes for checked that wasn't.
  claim every moment: Moment {
    if @schedule.has_slot(moment) and moment <= @checked_through {
      (old @schedule).has_slot(moment) and moment <= old @checked_through
    }
  }

  // A grace period that's over stays so, and any other lasts as long as the new definition says.
  claim every slot: Moment, time: Moment {
    if time >= now {
      @is_past_grace(slot, time) == ((old self).is_past_grace(slot, now) or slot + @grace() <= time)
    }
  }

  @extensions.retain(extension => extension.at <= now)  // The clock may have been set back.
  if definition.grace_seconds > @definition.grace_seconds {
    @extensions.push(Extension { at: now, earlier_grace: @grace() })
  }

  if definition.is_paused { @schedule.stop(now) } else { @schedule.follow(definition.cron, now) }
  @definition = definition
  @checked_through = min(@checked_through, now)
}

pub fn Job.grace(self) -> Duration {
  claim result.micros() == @definition.grace_seconds * 1_000_000

  Duration.from_seconds(@definition.grace_seconds)
}

// Whether this slot's grace period is over at `now`, or was when it was made longer.
pub fn Job.is_past_grace(self, slot: Moment, now: Moment) -> Bool {
  slot + @grace() <= now
    or @extensions.any(extension => slot + extension.earlier_grace <= extension.at <= now)
}

// The time from which this slot's grace period is over.
pub fn Job.grace_end(self, slot: Moment) -> Moment {
  claim every now: Moment { @is_past_grace(slot, now) == (result <= now) }

  var end = slot + @grace()
  for extension in @extensions {
    if slot + extension.earlier_grace <= extension.at { end = min(end, extension.at) }
  }

  end
}

// Whether a run should have arrived by now for a slot at this time.
pub fn Job.is_owed(self, slot: Moment, now: Moment) -> Bool {
  @is_past_grace(slot, now) and @schedule.has_slot(slot)
}

// When the grace period of the first unchecked slot ends.
pub fn Job.next_check(self) -> Moment? {
  claim every moment: Moment, now: Moment {
    if @is_owed(moment, now) and moment > @checked_through {
      result is some(check) and check <= now
    }
  }

  @grace_end(try @schedule.next(@checked_through))
}

// Returns the first unchecked slot and marks it as checked, if its grace period is over.
pub fn Job.take_slot_to_check(edit self, now: Moment) -> Moment? {
  claim identical(self, Job { ..old self, checked_through: @checked_through })
  claim @checked_through == (result else old @checked_through)
  claim if result is some(slot) { @is_owed(slot, now) and slot > old @checked_through }

  // No slot is passed over.
  claim every moment: Moment {
    if @is_owed(moment, now) and moment > old @checked_through {
      result is some(slot) and slot <= moment
    }
  }

  slot = try @schedule.next(@checked_through)
  if not @is_past_grace(slot, now) { return none }
  @checked_through = slot
  slot
}
