import ./samples { grove, walker, watched_grove }

test "belief and weather add up against a stop's reluctance, and a tie goes to the habit" {
  stop = grove(reluctance: 2)
  expect leaning(stop, walker(ease: -1).beliefs, Weather { gust: 1, shade: 3, warmth: 2 }) == 1
  expect choose(stop, walker(ease: 1).beliefs, Weather { warmth: 1 }) == :habit
  expect choose(stop, walker(ease: 1).beliefs, Weather { warmth: 2 }) == :change
}

test "a second belief counts only at a stop that it helps with" {
  beliefs = Beliefs([(:ease, 1), (:trust, 2)])
  expect leaning(grove(), beliefs, Weather {}) == 1
  expect leaning(Stop { ..grove(), helped_by: :trust }, beliefs, Weather {}) == 3
}

test "gentle weather leaves the credit to the traveler, and anything stronger takes it" {
  expect explain(grove(), walker(), Weather { warmth: 1 }, :change) == :character
  expect explain(grove(), walker(), Weather { warmth: 2 }, :change) == :weather(:warmth)
}

test "cover hides one notch" {
  expect plainness(grove(), walker(), Weather { shade: 1 }, :weather(:shade)) == 0
  expect explain(grove(), walker(), Weather { shade: 2 }, :change) == :character
  expect explain(grove(), walker(), Weather { shade: 3 }, :change) == :weather(:shade)
}

test "weather that's watched for is plain even when it's gentle, but not when it's absent" {
  wary = Mind { ..walker(), watching: [:warmth] }
  expect explain(grove(), wary, Weather { warmth: 1 }, :change) == :weather(:warmth)
  expect explain(grove(), wary, Weather { shade: 1 }, :change) == :character
}

test "weather that pushed the other way isn't blamed" {
  expect explain(grove(), walker(), Weather { gust: 3 }, :change) == :character
  expect explain(grove(), walker(), Weather { gust: 3 }, :habit) == :weather(:gust)
}

test "an onlooker takes the credit unless it's hidden or outshone" {
  expect explain(watched_grove(), walker(), Weather { warmth: 2 }, :change) == :onlooker
  expect explain(watched_grove(), walker(), Weather { gust: 1, shade: 2 }, :change) == :character
  expect explain(watched_grove(), walker(), Weather { warmth: 3 }, :change) == :weather(:warmth)
  expect explain(watched_grove(), walker(), Weather {}, :habit) == :character
}

test "of two elements that are equally plain, only the first is blamed" {
  expect explain(grove(), walker(), Weather { shade: 3, warmth: 2 }, :change) == :weather(:shade)
}

test "gentle weather under cover is noticed after all if it's watched for" {
  wary = Mind { ..walker(), watching: [:shade] }
  expect plainness(grove(), wary, Weather { shade: 1 }, :weather(:shade)) == 2
}
