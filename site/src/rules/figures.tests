test "the time per trip counts cars that are still out, and not drivers who stayed home" {
  var figures = Figures()
  expect figures.tenths_per_trip() is none

  figures.count_tick(Turnout { wanted: 4, set_out: 3, shut_in: 1 }, 0)
  for tick in 1..=540 { figures.count_tick(Turnout {}, Int(tick is 60 | 120)) }
  expect (figures.wanted, figures.stayed_home(), figures.out, figures.arrived) == (4, 1, 1, 2)
  expect figures.tenths_per_trip() == 400

  for _ in 0..18 { figures.count_tick(Turnout {}, 0) }
  expect figures.tenths_per_trip() == 410
}
