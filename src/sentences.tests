import ./helpers/samples { Sample, comparison_of, plain, review_of }

test "a total is rounded once, and not for each dish" {
  brief = Sample { ..plain, plates: 1, grill_seconds: 2, new_cost: 1000 }
  reviewed = review_of(comparison_of(Sample { ..brief, plates: 0 }, [brief]))
  expect total_of(reviewed, reviewed.plates)
    == "12.00 profit, 0.1 grill minutes, -2.00 profit at the new prices."
  expect total_of(Review { ..reviewed, new_prices: :unchanged }, reviewed.plates[..1])
    == "6.00 profit, 0.0 grill minutes."
}

test "a total may be too large for an Int" {
  var reviewed = review_of(comparison_of(plain, []))
  reviewed.plates[0].price = 1_000_000_000_300
  reviewed.plates[0].tally.plates = 1_000_000_000_000
  expect total_of(reviewed, reviewed.plates).starts_with("1{"0".repeat(22)}.00 profit")
}
