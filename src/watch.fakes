// The watch of a plain call, once it has made its first check.
pub fn endless() -> Watch {
  Watch { insertion: 1, stage: :connecting, time_limit: none, started_at: 0, is_watched: false }
}
