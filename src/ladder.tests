import ./model { college }

test "the hardest scenario comes first, and one with no chance last" {
  sheet = Worksheet {
    scenarios: model.scenarios_of([25, 0, 25, 50]),
    colleges: [college(50, [80, 30, 20, 50])],
  }

  expect Ladder.of(sheet).scenarios == [2, 3, 0, 1]
}

test "a harder scenario's risk counts for less while a college that favors it is still to come" {
  sheet = Worksheet {
    scenarios: model.scenarios_of([50, 50]),
    colleges: [college(50, [100, 99]), college(50, [80, 60]), college(50, [10, 90])],
  }

  stretches = [Stretch.start(nat(6)), Stretch.start(nat(1))]
  (remaining, total) = each((0, 7), (1, 7), (2, 4), (3, 1))

  expect Ladder.of(sheet).running_risks(stretches, remaining) == [nat(6), nat(total * certain)]
}
