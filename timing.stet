// How long a device waits between its steps.

// The defaults suit a local network. On a slower channel, raise probe_interval above the time that
// a message and its answer take.
pub data Timing {
  // A random wait of up to this long comes before the first probe, so that devices that are
  // switched on together don't all speak at once.
  max_jitter: Duration = 250ms,
  probe_count: Int = 3,
  // The wait for an objection after each probe, including the last.
  probe_interval: Duration = 250ms,
  // After losing to a rival's probe, a device waits this long and then tries the same names again.
  // By then the rival either defends them or has gone.
  deferral: Duration = 1s,
  // After conflict_limit conflicts in a row, each round of probes waits for slowdown as well, or
  // for longer if a rival would need it (see slowed_wait). The row ends when quiet_period passes
  // without a conflict, not counting that wait.
  conflict_limit: Int = 15,
  slowdown: Duration = 5s,
  quiet_period: Duration = 10s,
  // The wait between announcements starts at the first of these, and doubles up to the second.
  announce_interval: Duration = 1s,
  max_announce_interval: Duration = 30s,
}
  where max_jitter >= 0s
    and probe_count >= 1
    and probe_interval > 0s
    and deferral > 0s
    and conflict_limit >= 1
    and 0s < slowdown
    and quiet_period > 0s
    and 0s < announce_interval <= max_announce_interval

// How long a slowed device waits before a round of probes, apart from jitter. A weaker rival starts
// over at each round, so it needs time to finish in between, or it would never get a free name.
pub fn slowed_wait(timing: Timing) -> Duration {
  round = timing.probe_interval * timing.probe_count
  max(timing.slowdown, timing.deferral + timing.max_jitter + round + timing.probe_interval)
}
