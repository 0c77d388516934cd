import ./model { college }

test "the hardest scenario comes first, and one with no chance last" {
  sheet = Worksheet {
    scenarios: model.scenarios_of([25, 0, 25, 50]),
    colleges: [college(50, [80, 30, 20, 50])],
  }

  expect Ladder.of(sheet).scenarios == [2, 3, 0, 1]
}

test "a harder scenario's risk counts for less while a college that favors it is still to come" {
  sheet = Worksheet {
    scenarios: model.scenarios_of([80, 20]),
    colleges: [college(50, [100, 99]), college(50, [80, 60]), college(50, [10, 90])],
  }

  // With the first colleges left out, the harder scenario has four times the other's risk.
  (left_out, multiple) = each((3, 5), (2, 5), (1, 3), (0, 1))
  whole = nat(per_college).pow(left_out)
  risks = [nat(8_000).mul(whole), nat(2_000).mul(whole)]
  stretches = risks.map(risk => Stretch.start(risk))

  expect Ladder.of(sheet).running_risks(sheet, List.filled(left_out, false), stretches)
    == [risks[0], risks[1].mul(nat(multiple * certain))]
}
