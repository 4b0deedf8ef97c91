// This file is only here for its proofs. Users of the package can't import it.
import ./core/clock { Tick }
import ./core/watch { Watch }

// A running watch uses only the memory that it was made with, and never hangs or panics.
pub fn run_without_heap(edit watch: Watch, until: Tick, raised_for: u32, is_asked: Bool) -> Int {
  require until >= watch.now

  claim never allocates
  claim never frees
  claim terminates
  claim never panics

  var outputs = 0
  watch.raise_wrist(raised_for)
  if is_asked { watch.request_hour() }
  watch.run_until(until, _ => { outputs = outputs +% 1 })
  outputs
}
