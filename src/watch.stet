// Keeps the time of one connect or command, asks its watcher, and decides when it has to stop.

import ../slot { Slot }
import ./failures { Cause }
import ./power { has_only_seen }

pub type Stage =
  | connecting
  | sending(Size)    // The card has acknowledged this many bytes. The last piece hasn't gone out.
  | waiting          // The last piece has gone out, so the command may have run.
  | receiving(Size)  // This many bytes of the reply have been accepted.

pub data Progress { cycles_used: u64, stage: Stage }

// After `go_on_unwatched`, the watcher isn't asked again in this call.
pub type Decision = go_on | stop | go_on_unwatched

// A closure can't be stored, so the watcher is passed beside this.
pub type Watch {
  pub readonly insertion: u64,
  pub stage: Stage,
  pub readonly time_limit: u64?,
  started_at: u64,
  is_watched: Bool = true,
  asked_at: u64 = 0,  // This counts from the start.
}

// A watcher isn't asked between two bytes until this long after it was last asked.
const ask_interval = 100_000

pub spec fn has_said_stop() -> Bool { ask returned :stop }

pub spec fn has_said_stop_while_sending() -> Bool {
  any ask(progress) returned :stop { progress.stage is :sending(_) }
}

// The watcher has said stop, or the latest look at the clock found the limit reached.
pub spec fn is_stopped(time_limit: u64?) -> Bool {
  has_said_stop()
    or (time_limit is some(limit) and last Watch.cycles_used returned used and used >= limit)
}

// `connect` and `transmit` promise to stop in terms of the next four functions. Some of the
// functions that they call repeat those rules as steps, since the prover loses its way in the loops
// below them otherwise. Each `before` has to be a claim of its own, so the rules can't be bundled
// into one.

// The call isn't stopped, and nothing that takes time has happened since it looked at the clock.
pub spec fn may_start(time_limit: u64?) -> Bool {
  Watch.cycles_used called and may_still_start(time_limit)
}

// The same, in a function whose caller has just looked.
pub spec fn may_still_start(time_limit: u64?) -> Bool {
  not is_stopped(time_limit)
    and (after ask(_) returned _ { Watch.cycles_used called })
    and (after Slot.receive(_) returned _ { Watch.cycles_used called })
    and (after Slot.wait(_) returned _ { Watch.cycles_used called })
    and (after Slot.send(_) returned _ { Watch.cycles_used called })
    and after Slot.send_break(_) returned _ { Watch.cycles_used called }
}

// Sending no bytes only discards what the board has received, so a stopped call may still do that.
pub spec fn may_send(bytes: [u8], time_limit: u64?) -> Bool {
  bytes.is_empty() or may_start(time_limit)
}

// The call isn't stopped, and with a limit it doesn't listen for long at a time.
pub spec fn may_listen(cycles: Int, time_limit: u64?) -> Bool {
  not is_stopped(time_limit) and (time_limit is none or cycles <= 100_000)
}

// No check has found a reason to stop.
pub spec fn Watch.is_clear(self) -> Bool {
  has_only_seen(@insertion) and not is_stopped(@time_limit)
}

// A step that stays in one stage only succeeds if no check found a reason to stop, and reports its
// card as removed exactly if a look didn't find it.
pub spec fn Watch.is_obeyed(self, has_succeeded: Bool, is_removed: Bool) -> Bool {
  (not has_succeeded or @is_clear())
    and is_removed == not has_only_seen(@insertion)
    and (@stage is :sending(_) or not has_said_stop_while_sending())
}

pub fn Watch.start(insertion: u64, stage: Stage, time_limit: u64?) -> Watch {
  claim last Slot.now returned now and result.started_at == now

  Watch { insertion, stage, time_limit, started_at: Slot.now() }
}

pub fn Watch.can_stop(self) -> Bool { @is_watched or @time_limit is not none }

// Fails if the call mustn't go on, with the first of the reasons that apply. Otherwise it returns
// the cycles that it took. The watcher may be slow, so the slot and the time are looked at after
// it.
pub fn Watch.check(edit self, watcher: fn(Progress) -> Decision) -> ignorable u64 fails Cause {
  claim ask.calls.size == if old @is_watched { 1 } else { 0 }
  claim @is_watched == (ask returned :go_on)
  claim if not fails :card_removed { (fails :cancelled) == has_said_stop() }
  claim if not fails :card_removed { fails == is_stopped(@time_limit) }

  @asked_at = @cycles_used()
  progress = Progress { cycles_used: @asked_at, stage: @stage }
  decision: Decision = if @is_watched { ask(progress, watcher) } else { :go_on_unwatched }
  @is_watched = decision is :go_on

  if Slot.insertion() != @insertion { fail :card_removed }
  if decision is :stop { fail :cancelled }
  used = @cycles_used()
  if @is_out_of_time(used) { fail :timed_out }
  used -% @asked_at
}

// Whether a check can't be put off until the next block.
pub fn Watch.is_due(self) -> Bool {
  if not @can_stop() { return false }
  used = @cycles_used()
  @is_out_of_time(used) or (@is_watched and used -% @asked_at >= ask_interval)
}

fn Watch.is_out_of_time(self, used: u64) -> Bool { @time_limit is some(limit) and used >= limit }

fn Watch.cycles_used(self) -> u64 {
  claim last Slot.now returned now and result == now -% @started_at

  Slot.now() -% @started_at
}

// A claim can't name a closure's calls, but it can name these.
fn ask(progress: Progress, watcher: fn(Progress) -> Decision) -> Decision { watcher(progress) }
