// Runs a watch through a record of wrist raises and requests, against a simulated screen that
// remembers its pixels, and collects all that it does.
import ./bitmap { Bitmap, words_for }
import ./chime { Note }
import ./clock { Tick, ticks_per_day }
import ./energy { Account }
import ./face { Face }
import ./watch { AllowanceTooSmall, Frame, Output, Power, Watch }

pub data Raise { at: Tick, ticks: u32 }

pub data Plan {
  from: Tick = 0,
  until: Tick = ticks_per_day,  // This tick isn't run.
  // These may overlap, and be in any order. Only the parts between from and until count.
  raises: List<Raise> = [],
  previews: List<Tick> = [],
  keeps_transfers: Bool = true,  // They take most of a long rehearsal's memory.
  account: Account? = none,      // That of the watch that this one replaces.
  // When the wearer asks for the hour, in any order. Those outside the rehearsal are ignored.
  requests: List<Tick> = [],
}

// The numbers of the rows that a frame sent, from the top down, and their words one after another.
pub data Transfer { frame: Frame, rows: List<u16>, words: List<u64> }

// Does what the screen would do with the transfer.
pub fn Transfer.apply_to(self, edit screen: Bitmap) {
  require @rows.all(y => y < screen.height)
  require @rows.is_empty() or @words.size / @rows.size == words_for(screen.width)

  for i, y in @rows {
    _ = screen.store_row(y, @words.chunk(i, @words.size / @rows.size))
  }
}

// The screen once a tick has been run.
pub data Preview { at: Tick, picture: Bitmap }

pub data Sound { at: Int, note: Note }

// When a show would have started, and its scene's index.
pub data ShowCut { at: Tick, scene: Size }

// Each list is in order of time.
pub data Rehearsal {
  transfers: List<Transfer> = [],
  previews: List<Preview> = [],
  sounds: List<Sound> = [],
  chimes_cut: List<Tick> = [],
  shows_cut: List<ShowCut> = [],
  accounts: List<Account> = [],  // One for each day run, though the first and last may be partial.
}

pub type PlanProblem = ends_before_start | preview_outside(Tick)

PlanProblem is Shown {
  fn text(self) -> Text {
    match self {
      :ends_before_start => "the rehearsal ends before it starts"
      :preview_outside(tick) => "the preview at tick {tick} is outside the rehearsal"
    }
  }
}

pub fn rehearse(face: Face, power: Power, plan: Plan) -> Rehearsal
    fails AllowanceTooSmall | PlanProblem {
  if plan.until < plan.from { fail PlanProblem.ends_before_start }
  for at in plan.previews {
    if not plan.from <= at < plan.until { fail PlanProblem.preview_outside(at) }
  }

  var watch = Watch(face, power, plan.from, plan.account)
  var recorder = Recorder {
    screen: Bitmap.blank(face.backdrop.width(), face.backdrop.height()),
    keeps_transfers: plan.keeps_transfers,
  }

  inputs = plan.inputs().sorted_by(input => input.at)
  var waiting = inputs[..]
  previews = plan.previews.sorted()
  for i, at in previews {
    invariant watch.now == if i == 0 { plan.from } else { previews[i - 1] + 1 }

    waiting = run_with_inputs(edit watch, edit recorder, waiting, at + 1)
    recorder.record.previews.push(Preview { at, picture: recorder.screen })
  }

  _ = run_with_inputs(edit watch, edit recorder, waiting, plan.until)
  recorder.record.accounts.push(watch.account())

  // The watch also reports an earlier day's account that it was given.
  recorder.record.accounts.retain(account => not account.is_over_by(plan.from))
  take recorder.record
}

// Something that the wearer does.
type Input { at: Tick, action: Action }
type Action = raise(ticks: u32) | request

fn Plan.inputs(self) -> List<Input> {
  @raises.map(raise => Input { at: raise.at, action: :raise(raise.ticks) })
    + @requests.filter(at => at >= @from).map(at => Input { at, action: :request })
}

// Runs the watch through the sorted inputs that come before `until`, and returns the others.
fn run_with_inputs(
  edit watch: Watch,
  edit recorder: Recorder,
  inputs: [Input],
  until: Tick,
) -> [Input] {
  proved require watch.now <= until
  proved require every j in 0..inputs.size {
    every i in 0..j { inputs[i].at <= inputs[j].at }
  }

  claim watch.now == until
  claim every j in 0..result.size {
    every i in 0..j { result[i].at <= result[j].at }
  }

  due = inputs.partition_point(input => input.at < until)
  for input in inputs[..due] {
    // A raise may have begun, or even ended, before the rehearsal did.
    start = max(input.at, watch.now)
    watch.run_until(start, output => recorder.receive(output))
    match input.action {
      :raise(ticks) => if u32.of(input.at + ticks - start) is some(left) { watch.raise_wrist(left) }
      :request => watch.request_hour()
    }
  }

  watch.run_until(until, output => recorder.receive(output))
  inputs[due..]
}

// The screen is only ever changed by the rows that it's sent, as a real one is.
type Recorder {
  screen: Bitmap,
  keeps_transfers: Bool,
  rows: List<u16> = [],  // The transfer that's under way.
  words: List<u64> = [],
  record: Rehearsal = Rehearsal {},
}

fn Recorder.receive(edit self, output: Output) {
  match output {
    :row(y, words) => {
      if not (0 <= y < @screen.height and words.size == words_for(@screen.width)) {
        panic("a watch only sends rows of its own screen")
      }

      _ = @screen.store_row(y, words)
      if @keeps_transfers {
        @rows.push(u16(y))
        @words.extend(words)
      }
    }
    :frame(frame) => if not @rows.is_empty() {
      @record.transfers.push(Transfer { frame, rows: copy @rows, words: copy @words })
      @rows.clear()
      @words.clear()
    }
    :note(at, note) => @record.sounds.push(Sound { at, note })
    :chime_cut(at) => @record.chimes_cut.push(at)
    :show_cut(at, scene) => @record.shows_cut.push(ShowCut { at, scene })
    :day_ended(account) => @record.accounts.push(account)
  }
}
