const upward = Axis { low: 0.0, high: 50.0, start: 700.0, end: 200.0 }

expect upward.pixel(10.0) == 600.0
expect upward.value(100.0) == 60.0

expect round_number_at_most(1000.0).value() == 1000.0
expect round_number_at_most(999.0).value() == 500.0
expect round_number_at_most(0.03).places() == 2
expect round_number_at_least(200.0).value() == 200.0
expect round_number_at_least(206.0).value() == 500.0

expect upward.ticks(150.0) == Ticks { values: [0.0, 10.0, 20.0, 30.0, 40.0, 50.0], places: 0 }

expect Axis { ..upward, low: -0.7, high: 1.4 }.ticks(200.0)
  == Ticks { values: [-0.5, 0.0, 0.5, 1.0], places: 1 }

expect upward.ticks(90.0).values.last() == 60.0
