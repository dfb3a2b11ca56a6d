import ./helpers/samples { Sample, comparison_of, plain }

test "a total is divided by the shop's open days, whatever days a dish was on the menu" {
  special = Sample { ..plain, price: 400, new_cost: 450, grill_seconds: 7, days: 3 }
  expect of(comparison_of(plain, [special]).plates, 7) == Total {
    profit: fraction.of(11 * 600 + 10 * 100, 7),
    new_profit: fraction.of(11 * 600 - 10 * 50, 7),
    grill_minutes: fraction.of(11 * 60 + 10 * 7, 7 * 60),
  }
}
