// Helpers that record a watch's output, and pick things out of that or of a rehearsal.
import ./chime { Note }
import ./energy { Account }
import ./rehearsal { Rehearsal }
import ./watch { Frame, Output, Watch }

// An Output that can be kept.
pub type Event =
  | row(y: Int, words: List<u64>)
  | frame(Frame)
  | note(at: Int, note: Note)
  | chime_cut(at: Int)
  | show_cut(at: Int, scene: Int)
  | day_ended(Account)

fn event_of(output: Output) -> Event {
  match output {
    :row(y, words) => :row(y, copy words)
    :frame(frame) => :frame(frame)
    :note(at, note) => :note(at, note)
    :chime_cut(at) => :chime_cut(at)
    :show_cut(at, scene) => :show_cut(at, scene)
    :day_ended(account) => :day_ended(account)
  }
}

pub fn record_until(edit watch: Watch, until: Int, edit events: List<Event>) {
  watch.run_until(until, output => events.push(event_of(output)))
}

pub fn events_until(edit watch: Watch, until: Int) -> List<Event> {
  var events = List<Event>()
  record_until(edit watch, until, edit events)
  events
}

// This shows just the first difference, since the lists are long.
pub fn expect_same_events(found: [Event], expected: [Event]) {
  for i in 0..max(found.size, expected.size) { expect found.get(i) == expected.get(i) }
}

pub fn frames_in(events: [Event]) -> List<Frame> {
  events.filter_map(event => if event is :frame(frame) { frame } else { none })
}

pub fn is_animation(frame: Frame) -> Bool { frame.purpose is :animation(_) }

pub fn animation_in(events: [Event]) -> List<Frame> { frames_in(events).filter(is_animation) }

pub fn notes_in(events: [Event]) -> List<Int> {
  events.filter_map(event => if event is :note(at, _) { some(at) } else { none })
}

pub fn cuts_in(events: [Event]) -> List<Int> {
  events.filter_map(event => if event is :chime_cut(at) { some(at) } else { none })
}

pub fn reports_in(events: [Event]) -> List<Account> {
  events.filter_map(event => if event is :day_ended(account) { account } else { none })
}

// A rehearsal keeps only the frames that sent rows.
pub fn frames_of(done: Rehearsal) -> List<Frame> { done.transfers.map(transfer => transfer.frame) }

// The ticks of its frames of animation.
pub fn animated_at(done: Rehearsal) -> List<Int> {
  frames_of(done).filter(is_animation).map(frame => Int(frame.at))
}
