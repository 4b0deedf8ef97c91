// Random outings: a face with scenes and chimes, worn on some power through some wrist raises. They
// start at any time of day, and range from ample energy to too little for the chimes.
import random { Rng }
import ./chime { Chime, Note }
import ./clock { Tick }
import ./cue { Cue, Loops }
import ./energy { Account, Costs }
import ./outputs { Event, record_until }
import ./pace { Rate }
import ./plain_face { Design, Script, face_of, is_start, loops_of, random_design, random_script }
import ./plain_shows { has_clash, prices_from }
import ./rehearsal { Raise }
import ./scene { Showtime }
import ./watch { Power, Watch }

const day = 1_382_400

// The raises and the requests are in order of time. Raises may touch or overlap.
pub data Outing {
  design: Design,
  power: Power,
  from: Int,
  until: Int,
  raises: List<Raise>,
  account: Account?,
  requests: List<Tick> = [],
}

// Each kind adds to the one before it.
pub type Kind = basic | with_shows | with_requests

pub fn Kind.outing(self, seed: Int, ticks: Int) -> Outing {
  match self {
    :basic => random_outing(seed, ticks)
    :with_shows => outing_with_shows(seed, ticks)
    :with_requests => outing_with_requests(seed, ticks)
  }
}

pub fn random_outing(seed: Int, ticks: Int) -> Outing {
  var rng = random.new(seed + 1_000_000)
  from = rng.between(1, 3) * day + match rng.below(4) {
    0 => -rng.below(min(ticks, 3000))
    1 => rng.below(1440) * 960 + rng.below(2)
    else => rng.below(day)
  }

  minutes = ticks / 960
  var design = random_design(seed, 66, 6)
  for edit script in design.scripts {
    script.showtime = random_showtime(edit rng, from / 960, minutes)
  }

  design.chimes = List.filled_by(rng.below(4), i => random_chime(edit rng, from / 960 + i))
  power = random_power(edit rng, design, from)
  raises = random_raises(edit rng, from, ticks)
  account = if rng.chance(0.3) { some(random_account(edit rng, design, power, from)) } else { none }
  Outing { design, power, from, until: from + ticks, raises, account }
}

// It has up to three featured scenes among the others. It often carries an account that leaves only
// about enough for their shows, or too little.
pub fn outing_with_shows(seed: Int, ticks: Int) -> Outing {
  var outing = random_outing(seed, ticks), rng = random.new(seed + 2_000_000)
  for _ in 0..3 {
    var design = copy outing.design
    script = random_featured(edit rng, outing.from / 960, ticks / 960)
    design.scripts.insert(rng.between(0, design.scripts.size), script)
    if not has_clash(design) { outing.design = design }
  }

  if rng.chance(0.4) { return outing }
  (design, costs, from) = (outing.design, outing.power.costs, outing.from)
  left = timekeeping_from(design, costs, from)
    + chimes_from(design, costs, from)
    + rng.between(0, 2 * prices_from(design, costs, from)) / (1 << rng.below(4))
  shows = max(outing.power.allowance - left, 0)
  Outing { ..outing, account: Account { day: from / day, allowance: 0, shows } }
}

// It has shows too. Many of its requests come near a minute's start, with a raise or just after
// another. Its account often leaves enough for only some of them.
pub fn outing_with_requests(seed: Int, ticks: Int) -> Outing {
  var outing = outing_with_shows(seed, ticks), rng = random.new(seed + 3_000_000)
  var at = outing.from
  for _ in 0..rng.below(16 + ticks / 5000) {
    minute = (outing.from + rng.below(ticks)).round_up(960)
    at = match rng.below(6) {
      0 => minute + rng.between(-1, 1)
      1 => minute + rng.between(-200, 200)
      2 => at + rng.below(1 << rng.below(9))
      3 if rng.choice(outing.raises) is some(raise) => raise.at + rng.below(2) * raise.ticks
      else => outing.from + rng.below(ticks)
    }

    if outing.from <= at < outing.until { outing.requests.push(at) }
  }

  outing.requests.sort()
  outing
}

pub fn random_featured(edit rng: Rng, minute: Int, minutes: Int) -> Script {
  first = (minute - 1 + rng.below(minutes + 2)) % 1440
  last = (first + rng.below(minutes + 3)) % 1440
  interval = rng.between(1, 4) * (1 + minutes / 60)
  cue = Cue { first, last, interval, loops: random_loops(edit rng) }
  Script { ..random_script(edit rng, 66, 6), showtime: :featured(cue) }
}

fn random_loops(edit rng: Rng) -> Loops {
  if rng.chance(0.5) { :hour_count } else { :times(u16(rng.below(13))) }
}

fn random_showtime(edit rng: Rng, minute: Int, minutes: Int) -> Showtime {
  first = (minute - 1 + rng.below(minutes + 1)) % 1440
  last = (first + rng.below(minutes + 1)) % 1440
  match rng.below(3) {
    0 => :during(first, last)
    1 => :cued(Cue { first, last, interval: rng.between(1, 3), loops: random_loops(edit rng) })
    else => :all_day
  }
}

// It lasts a minute at most, and keeps to every third minute, so that three of them never overlap.
fn random_chime(edit rng: Rng, minute: Int) -> Chime {
  notes = List.filled_by(rng.below(5), _ => Note {
    hertz: u16(rng.below(4) * 220),
    ticks: rng.between(1, 20),
  })

  first = (minute - 3 * rng.below(2)) % 1440
  last = (first + rng.below(1440)) % 1440
  interval = 3 * rng.between(1, if rng.chance(0.5) { 2 } else { 40 })
  Chime { notes, cue: Cue { first, last, interval, loops: random_loops(edit rng) } }
}

// A watch that starts late has a whole day's allowance, so it takes dear chimes to leave it short.
fn random_power(edit rng: Rng, design: Design, from: Int) -> Power {
  costs = Costs {
    sleep_per_tick: u32(rng.below(3) / 2),
    frame: u32(rng.below(50)),
    draw_row: u32(rng.below(50)),
    send_row: u32(rng.below(50)),
    sound_per_tick: u32(rng.below(1 << rng.below(20))),
  }

  chimes = chimes_from(design, costs, from)
  wanted = timekeeping_from(design, costs, from)
    + if rng.chance(0.25) { rng.below(chimes / 100 + 1) } else { chimes }
  Power {
    allowance: max(timekeeping_from(design, costs, 0), wanted) + rng.below(1 << rng.below(28)),
    costs,
    watched: Rate.all[rng.below(if rng.chance(0.5) { 3 } else { 9 })],
    unwatched: if rng.chance(0.2) { none } else { Rate.all[rng.below(9)] },
  }
}

// It's of the day before, the same day or the next. It leaves enough to keep time, and often little
// more. It may have a chime still playing.
fn random_account(edit rng: Rng, design: Design, power: Power, from: Int) -> Account {
  most = power.allowance - timekeeping_from(design, power.costs, from)
  spent = most - rng.between(0, min(most, 1 << rng.below(28)))
  cuts = List.filled_by(3, _ => rng.between(0, spent)).sorted()
  Account {
    day: max(from / day + rng.between(-1, 1), 0),
    allowance: spent + rng.below(1000),
    sleep: cuts[0],
    hands: cuts[1] - cuts[0],
    chimes: cuts[2] - cuts[1],
    animation: spent - cuts[2],
    buzzer_ticks: u32(rng.below(1 << rng.below(12))),
  }
}

// Many of them begin or end as a minute does, or touch the last one.
fn random_raises(edit rng: Rng, from: Int, ticks: Int) -> List<Raise> {
  var raises = List<Raise>(), last_end = from
  for _ in 0..rng.below(10 + ticks / 5000) {
    length = rng.below(if rng.chance(0.1) { ticks / 4 } else { 120 })
    minute = (from + rng.below(ticks)).round_up(960)
    at = match rng.below(5) {
      0 => minute + rng.below(20)
      1 => minute - length
      2 => last_end + rng.between(-1, 1)
      else => from + rng.below(ticks)
    }

    last_end = at + length
    if from <= at < from + ticks { raises.push(Raise { at, ticks: u32(length) }) }
  }

  raises.sorted_by(raise => raise.at)
}

pub fn full_frame(design: Design, costs: Costs) -> Int {
  costs.frame + design.backdrop.height() * (Int(costs.draw_row) + costs.send_row)
}

// What keeping time still needs once this tick has run: sleep until midnight, and a full redraw in
// each later minute.
pub fn timekeeping_after(design: Design, costs: Costs, tick: Int) -> Int {
  ticks = day - 1 - tick % day
  ticks * costs.sleep_per_tick + ticks / 960 * full_frame(design, costs)
}

// The same, for a watch that also has to sleep through this tick and draw the hands in it.
pub fn timekeeping_from(design: Design, costs: Costs, tick: Int) -> Int {
  costs.sleep_per_tick + full_frame(design, costs) + timekeeping_after(design, costs, tick)
}

// The notes of whichever chime starts at this tick, each with its own tick.
pub fn notes_due(design: Design, tick: Int) -> List<(Int, Note)> {
  if tick % 960 != 0 { return [] }
  design.chimes.flat_map(chime => {
    if is_start(chime.cue, tick / 960 % 1440) { notes_of(chime, tick) } else { [] }
  })
}

pub fn notes_requested(design: Design, tick: Int) -> List<(Int, Note)> {
  chime = design.chimes.first_where(each => each.cue.loops is :hour_count) else return []
  notes_of(chime, tick)
}

fn notes_of(chime: Chime, tick: Int) -> List<(Int, Note)> {
  var notes = List<(Int, Note)>(), at = tick
  for _ in 0..loops_of(chime.cue, tick / 960 % 1440) {
    for note in chime.notes {
      notes.push((at, note))
      at += note.ticks
    }
  }

  notes
}

pub fn cost_of_notes(notes: [(Int, Note)], costs: Costs) -> Int {
  notes.sum(((_, note)) => if note.hertz == 0 { 0 } else { note.ticks * costs.sound_per_tick })
}

// The cost of the chimes that start from this tick until midnight.
pub fn chimes_from(design: Design, costs: Costs, tick: Int) -> Int {
  var total = 0
  for at in tick.round_up(960)..(tick / day + 1) * day by 960 {
    total += cost_of_notes(notes_due(design, at), costs)
  }

  total
}

pub fn Outing.watch(self) -> Watch { Watch(face_of(@design), @power, @from, @account) }

pub fn Outing.is_up(self, tick: Int) -> Bool {
  @raises.any(raise => raise.at <= tick < raise.at + raise.ticks)
}

// All of an outing's output. Its last account is given as if that day had ended.
pub fn Outing.events(self) -> List<Event> {
  var watch = @watch(), events = List<Event>()
  var stops = (@raises.map(raise => raise.at) + @requests).sorted()
  stops.dedup()
  for stop in stops {
    record_until(edit watch, stop, edit events)
    if @requests.has(stop) { watch.request_hour() }
    for raise in @raises {
      if raise.at == stop { watch.raise_wrist(raise.ticks) }
    }
  }

  record_until(edit watch, @until, edit events)
  events + [:day_ended(watch.account())]
}

// Runs a tick at a time, and reports each tick with the wrist up as a raise of its own.
pub fn Outing.when_polling(self) -> List<Event> {
  var watch = @watch(), events = List<Event>()
  for tick in @from..@until {
    if @is_up(tick) { watch.raise_wrist(1) }
    if @requests.has(tick) { watch.request_hour() }
    record_until(edit watch, tick + 1, edit events)
  }

  events + [:day_ended(watch.account())]
}

// Runs only when the watch asks to be woken or the wearer does something, and reports each glance
// whole.
pub fn Outing.when_sleeping(self) -> List<Event> {
  var watch = @watch(), events = List<Event>()
  for tick in @from..@until {
    if @is_up(tick) and not @is_up(tick - 1) {
      var ticks: u32 = 0
      while @is_up(tick + ticks) { ticks += 1 }
      watch.run_until(tick, _ => panic("nothing was due"))
      watch.raise_wrist(ticks)
    }

    if @requests.has(tick) {
      watch.run_until(tick, _ => panic("nothing was due"))
      watch.request_hour()
    }

    if tick == watch.next_wake { record_until(edit watch, tick + 1, edit events) }
  }

  watch.run_until(@until, _ => panic("nothing was due"))
  events + [:day_ended(watch.account())]
}
