import ./samples { grove, walker }

test "an owned act is only said to move a belief if it did" {
  expect outcome("Ann", grove(), Scene(grove(), walker(ease: -2), Weather {}))
    == "Ann takes the credit, and moves a step toward “Buttoned up.”"
  expect outcome("Ann", grove(), Scene(grove(), walker(ease: -3), Weather {}))
    == "Ann takes the credit, and is as sure as ever of “Buttoned up.”"
}

test "an excused habit isn't said to be undone" {
  expect outcome("Ann", grove(), Scene(grove(), walker(), Weather { gust: 2 }))
    == "Ann puts it down to the gust, and thinks no more about it."
}

test "a hint names each element that's needed, or says that none is" {
  expect hint(Weather { gust: 1, warmth: 3 }) == "Try gentle gust with fierce warmth."
  expect hint(Weather {}) == "Leave the weather alone here."
}
