// The store makes this upgrade itself, as it reads a row that an older release saved.
part of state

pub Watch is store.Row {
  version = 2

  fn upgrade(take old: WatchV1) -> Watch {
    Watch {
      incident: old.incident,
      cutoff: Cutoff { slots: old.counts_after, runs: old.runs_count_after else old.counts_after },
      reviewed_at: old.reviewed_at,
      next_review: old.next_review,
    }
  }
}

data WatchV1 {
  incident: Text? = none,
  counts_after: Moment = Moment.epoch() - 1ms,
  runs_count_after: Moment? = none,
  reviewed_at: Moment = Moment.epoch(),
  next_review: Moment? = none,
}

pub WatchV1 is store.Row
