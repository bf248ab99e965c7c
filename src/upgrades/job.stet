// The step of upgrades.stet that needs a Job's private fields.
part of job

// For a job that was saved without its extensions. If it has checked a slot whose grace period
// isn't over, that was made longer since, unless the slot hasn't come and so the clock was ahead.
pub fn Job.infer_extension(edit self, now: Moment) {
  claim identical(self, Job { ..old self, extensions: @extensions })
  claim every slot: Moment {
    if (old self).is_past_grace(slot, now) or slot <= @checked_through <= now {
      @is_past_grace(slot, now)
    }
  }

  if @checked_through <= now < @checked_through + @grace() {
    @extensions.push(Extension { at: now, earlier_grace: now - @checked_through })
  }
}
