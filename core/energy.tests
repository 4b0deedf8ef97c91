import ./clock { time }

const costs = Costs { sleep_per_tick: 1, frame: 10, draw_row: 1, send_row: 2, sound_per_tick: 5 }

// With ten rows, a full frame costs 40.
const least = 1_382_400 + 1440 * 40

test "what frames cost" {
  expect frame_cost(costs, 0, 0) == 0 and frame_cost(costs, 4, 1) == 16
  expect least_allowance(costs, 10) == least
  expect [0, 12, 13, 39, 40, 999].map(limit => rows_within(costs, limit, 10))
    == [0, 0, 1, 9, 10, 10]
}

test "decorations get only what the minutes have saved" {
  var ledger = Ledger(least, costs, 10, 0, chimes_owed: 50)
  expect not ledger.pay_for_chime(25)
  ledger.pay_for_minute(15)
  expect ledger.spare(false) == 0
  expect ledger.pay_for_chime(25)
  ledger.pay_for_minute(30)
  expect ledger.spare(false) == 10
}

test "the second hand's removal is set aside, even from a chime" {
  var ledger = Ledger(least + 100, costs, 10, 0, chimes_owed: 20)
  expect ledger.spare(true) == 40
  ledger.pay_for_animation(40, true)
  expect ledger.pay_for_chime(20) and ledger.spare(true) == 0
  ledger.spend_deposit(40)
  expect ledger.account.animation == 80 and ledger.spare(false) == 0
}

test "a day that starts late owes only its remaining sleep and minutes" {
  ledger = Ledger(least, costs, 10, time(23, 58, 59, day: 2), chimes_owed: 0)
  expect ledger.account == Account { day: 2, allowance: least, sleep: 61 * 16 }
  expect ledger.minutes_owed == 2
}

test "a show comes after the chimes, but before later shows, and frees what it doesn't use" {
  var ledger = Ledger(least + 100, costs, 10, 0, chimes_owed: 40, shows_owed: 61 + 1 + 60 + 30)
  expect not ledger.reserve_show(61, is_chime_cut: false)
  expect not ledger.reserve_show(1, is_chime_cut: true)
  expect ledger.reserve_show(60, is_chime_cut: false) and ledger.spare(false) == -30
  ledger.pay_for_show_frame(cost: 15, price: 40)
  expect ledger.pay_for_chime(40) and ledger.spare(false) == -5
  ledger.pay_for_show_frame(cost: 11, price: 20)
  expect ledger.account.shows == 26 and ledger.spare(false) == 4
}

test "a request may take what later chimes and shows were to have, but not what the hands need" {
  var ledger = Ledger(least + 100, costs, 10, 0, chimes_owed: 60, shows_owed: 40)
  expect not ledger.pay_for_request(101) and ledger.account.chimes == 0
  expect ledger.pay_for_request(100) and ledger.account.chimes == 100
  expect ledger.spare(false) == -100 and not ledger.pay_for_chime(60)
}

test "a request leaves enough to take the second hand off" {
  var ledger = Ledger(least + 100, costs, 10, 0, chimes_owed: 0)
  ledger.pay_for_animation(10, true)
  expect not ledger.pay_for_request(51) and ledger.pay_for_request(50)
}

test "during a show, a request leaves enough for the rest of it and for the chimes" {
  var ledger = Ledger(least + 110, costs, 10, 0, chimes_owed: 40, shows_owed: 60 + 10)
  expect ledger.reserve_show(60, is_chime_cut: false)
  expect not ledger.pay_for_request(11) and ledger.pay_for_request(10)
  ledger.pay_for_show_frame(cost: 60, price: 60)
  expect not ledger.pay_for_request(41) and ledger.pay_for_request(40)
}
