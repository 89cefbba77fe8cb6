const rising: List<Step> = [Step { from_day: 6, rate: 20 }, Step { from_day: 9, rate: 40.25 }]

test "a step's rate begins on its own day" {
  tariff = Tariff { free_days: 3, first_rate: 10, steps: rising }
  expect [4, 5, 6, 8, 9, 400].map(day => tariff.rate_on(day).units)
    == [1000, 1000, 2000, 2000, 4025, 4025]
}

test "each rate has to last a day, and cost more than the one before" {
  expect steps_rise(4, 19.99, rising) and steps_rise(0, 10, [])
  expect not steps_rise(5, 10, rising)
  expect not steps_rise(3, 20, rising)
  expect not steps_rise(3, 10, rising.reversed())
  expect not steps_rise(3, 10, [rising[0], Step { from_day: 6, rate: 30 }])
  expect not steps_rise(3, 10, [rising[0], Step { from_day: 7, rate: 20 }])
}
