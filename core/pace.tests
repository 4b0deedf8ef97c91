test "the rate falls with the budget, and then the scenes pause" {
  rates = [19_200, 19_199, 1200, 1199, 20, 19].map(funds => choose_rate(funds, 10, 1920, :fps_16))
  expect rates.map(rate => rate?.period else 0) == [1, 2, 16, 32, 960, 0]
}

test "the limit holds however much is left, even if frames are free" {
  expect choose_rate(1 << 60, 10, 1920, :fps_2) == :fps_2
  expect choose_rate(0, 0, 1920, :fps_4) == :fps_4
}

test "a glance is boosted, until half of the even share has gone" {
  expect budget(500, 1000, false) == 250
  expect budget(500, 1000, true) == 8000
  expect budget(499, 1000, true) == 499
}

expect Rate.all.all(rate => 960 % rate.period == 0)
