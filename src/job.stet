// A job: what the team has said about it, and the slots that follow from that.
import server/store
import ./cron { Cron }
import ./schedule { Schedule }

const name_letters = ascii_set("abcdefghijklmnopqrstuvwxyz0123456789-_.")

// The name of a job or a machine. It's safe in a URL and in a file's name.
pub type Name = Text
  where is_name(it), "must be 1 to 253 of a-z, 0-9, '-', '_' and '.', with no '.' first"

fn is_name(text: Str) -> Bool {
  1 <= text.size <= 253 and not text.starts_with(".") and text.bytes.all(c => name_letters.has(c))
}

// From a minute to 31 days.
pub type GraceSeconds = Int where 60 <= it <= 2_678_400

pub data Definition { machine: Name, cron: Cron, grace_seconds: GraceSeconds, is_paused: Bool }

pub type Job { pub readonly definition: Definition, pub readonly schedule: Schedule }
pub Job is store.Row
pub Job is Equal

pub fn Job.new(definition: Definition, now: Moment) -> Job {
  var schedule = Schedule()
  if not definition.is_paused { schedule.follow(definition.cron, now) }
  Job { definition, schedule }
}

pub fn Job.redefine(edit self, definition: Definition, now: Moment) {
  claim every moment: Moment {
    if moment <= now {
      @schedule.has_slot(moment) == (old @schedule).has_slot(moment)
    }
  }

  if definition.is_paused {
    @schedule.stop(now)
  } else if @definition.is_paused or definition.cron != @definition.cron {
    @schedule.follow(definition.cron, now)
  }

  @definition = definition
}

pub fn Job.grace(self) -> Duration { Duration.from_seconds(@definition.grace_seconds) }
