// What the library asks of the daemon for a trial.

// The daemon provides this.
pub port Uptime {
  // Reads a clock that nobody sets, such as CLOCK_MONOTONIC. It may start again at a restart.
  milliseconds() readonly -> Int
}

// The daemon provides this too. It holds at most one record.
pub port Storage {
  // Stores the record, in place of any old one. Once this is `done`, every later start has to find
  // it, even after a power cut. If the daemon dies sooner, it has to find one of the two whole.
  keep(record: [u8]) keeps -> Stored

  // Removes the record. Once this is `done`, no later start may find it.
  drop() keeps -> Stored
}

pub type Stored =
  | done
  // Nothing changed. The code is the daemon's own, such as an errno.
  | refused(Int)
