// Keeps the time of one connect or command, and decides when it has to stop.

import ../slot { Slot }
import ./failures { Cause }

pub type Watch { pub readonly insertion: u64, time_limit: u64?, started_at: u64 }

pub fn Watch.start(insertion: u64, time_limit: u64?) -> Watch {
  Watch { insertion, time_limit, started_at: Slot.now() }
}

pub fn Watch.can_stop(self) -> Bool { @time_limit is not none }

// Fails if the call mustn't go on, with the first of the reasons that apply.
pub fn Watch.check(self) fails Cause {
  if Slot.insertion() != @insertion { fail :card_removed }
  if @is_out_of_time(@cycles_used()) { fail :timed_out }
}

// Whether a check can't be put off until the next block.
pub fn Watch.is_due(self) -> Bool { @can_stop() and @is_out_of_time(@cycles_used()) }

fn Watch.is_out_of_time(self, used: u64) -> Bool { @time_limit is some(limit) and used >= limit }

fn Watch.cycles_used(self) -> u64 { Slot.now() -% @started_at }
