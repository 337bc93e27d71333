import ../records { Win }

fn won_at_par(numbers: [RoadNumber]) -> Records {
  Records().with_wins(numbers.map(number => Win("Road {number}", atlas.par(number))))
}

test "the next road skips those that are won, and goes round from 500 to 1" {
  expect next_unwon(won_at_par([7]), 7) == some(8)
  expect next_unwon(won_at_par([7, 8, 9, 11]), 7) == some(10)
  expect next_unwon(won_at_par([499]), 499) == some(500)
  expect next_unwon(won_at_par([500]), 500) == some(1)
  expect next_unwon(won_at_par([1, 2, 499, 500]), 499) == some(3)
  expect next_unwon(won_at_par(atlas.numbers.filter(number => number != 6)), 7) == some(6)
  expect next_unwon(won_at_par(atlas.numbers), 7) is none
}

test "a record that's under par counts as a feather" {
  expect tally(Records().with_wins([Win("Road 1", atlas.par(1) - 1)])).feathers == 1
}

test "the tally counts each road once, a feather only at par, and none of the five wagers" {
  others = [
    Win("Road 1", 20),
    Win("Road 3", atlas.par(3) + 1),
    Win("The Coat", 4),
    Win("Road 501", 4),
  ]
  expect tally(Records()) == Tally { won: 0, feathers: 0 }
  expect tally(won_at_par([1, 500]).with_wins(others)) == Tally { won: 3, feathers: 2 }
  expect tally(won_at_par(atlas.numbers)) == Tally { won: 500, feathers: 500 }
}
