// Rehearses a day of the chalet, and shows its screen at one moment and where the energy went.
import cli
import cuckoo {
  Account, Bitmap, Costs, Plan, Power, Raise, Tick, ticks_per_day, ticks_per_second, time,
}
import io
import random
import ./chalet

// Rehearses a day of a cuckoo watch.
data Options {
  hour: Hour = 15,  // the hour of the preview
  minute: Minute = 0,  // its minute
  allowance: Millijoules = 8000,  // the day's energy, in millijoules
  film: cli.File?,  // save ten seconds from then on, as a series of PBM pictures in one file
}

type Hour = Int where 0 <= it < 24
type Minute = Int where 0 <= it < 60
type Millijoules = u32

Options is cli.Cli

// Rough figures in nanojoules, for a small memory LCD and a piezo buzzer.
const costs = Costs {
  sleep_per_tick: 600,
  frame: 8000,
  draw_row: 80,
  send_row: 700,
  sound_per_tick: 300_000,
}

const look = 10 * ticks_per_second

// The wearer glances at the watch 150 times between 7:00 and 23:00, for 2 to 9 seconds.
fn glances() -> List<Raise> {
  var rng = random.new(1)
  List.filled_by(150, _ => Raise {
    at: time(7, 0) + rng.below(time(16, 0)),
    ticks: u32((2 + rng.below(8)) * ticks_per_second),
  })
}

fn plan_with_look(start: Tick) -> Plan {
  Plan {
    raises: glances() + [Raise { at: start, ticks: look }],
    previews: List.filled_by(look, tick => Tick(start + tick)),
  }
}

fn main() -> u8 {
  options = cli.read<Options>("demo") catch e { return cli.report(e) }
  plan = plan_with_look(time(options.hour, options.minute))
  face = chalet.face()
  power = Power { allowance: Int(options.allowance) * 1_000_000, costs }
  day = cuckoo.rehearse(face, power, plan) catch cuckoo.AllowanceTooSmall(short) {
    return io.report(1, "demo: keeping time needs at least {short.needed.ceil_div(1_000_000)} mJ")
  }

  print_picture(day.previews[2 * ticks_per_second].picture)
  print_account(day.accounts[0])
  rows = day.transfers.sum(transfer => transfer.rows.size)
  Console.print(
    "{day.transfers.size.with_commas()} transfers sent {rows / day.transfers.size} of the 168 rows on average"
  )
  Console.print("{day.chimes_cut.size} chimes were cut")
  Console.print("{day.shows_cut.size} shows were cut")
  Console.print("the sure allowance is {Int(face.sure_allowance(costs)).with_commas()} nJ")
  if options.film is some(file) {
    io.save(file.path(), day.previews.flat_map(preview => preview.picture.to_pbm()))
  }

  0
}

// Each Braille character shows 2 by 4 pixels, with a dot for black.
fn print_picture(picture: Bitmap) {
  dots = [(0, 0), (0, 1), (0, 2), (1, 0), (1, 1), (1, 2), (0, 3), (1, 3)]
  for top in 0..picture.height by 4 {
    var line = ""
    for left in 0..picture.width by 2 {
      var code: u32 = 0x2800
      for bit, (x, y) in dots { code |= u32(Int(picture.is_black(left + x, top + y)) << bit) }
      line.push_char(Char.of(code) else panic("it's in the Braille block"))
    }

    Console.print(line)
  }
}

fn print_account(account: Account) {
  print_energy("sleep", account.sleep)
  print_energy("hands", account.hands)
  print_energy("chimes", account.chimes)
  print_energy("shows", account.shows)
  print_energy("animation", account.animation)
  print_energy("left", account.left())
}

fn print_energy(name: Str, nanojoules: Int) {
  Console.print("{name.pad_end(10)}{(F64(nanojoules) / 1e6).to_fixed(1).pad_start(9)} mJ")
}
