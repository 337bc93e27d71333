import ./samples { grove, walker, watched_grove }

test "a subtle nudge is kept, and becomes a belief" {
  scene = Scene(grove(), walker(), Weather { warmth: 1 })
  expect scene.kept == :change and not scene.is_undone()
  expect scene.after.beliefs.in_trait(:ease) == 1
}

test "a plain push is undone, and leaves no belief" {
  scene = Scene(grove(), walker(), Weather { warmth: 3 })
  expect scene.choice == :change and scene.kept == :habit and scene.is_undone()
  expect scene.after.beliefs.in_trait(:ease) == 0
}

test "an act that's put down to an onlooker is undone too" {
  scene = Scene(watched_grove(), walker(), Weather { warmth: 1 })
  expect scene.reason == :onlooker and scene.is_undone()
}

test "a habit hardens if it's owned, but not if there's weather to blame" {
  expect Scene(grove(), walker(), Weather {}).after.beliefs.in_trait(:ease) == -1
  excused = Scene(grove(), walker(), Weather { gust: 2 })
  expect excused.after.beliefs.in_trait(:ease) == 0 and not excused.is_undone()
}

test "a habit that was forced on someone who was ready to change stands, and moves no belief" {
  scene = Scene(grove(), walker(ease: 1), Weather { gust: 2 })
  expect scene.choice == :habit and scene.kept == :habit and not scene.is_undone()
  expect scene.after.beliefs.in_trait(:ease) == 1
}

test "a belief stops growing at its firmest" {
  expect Scene(grove(), walker(ease: 3), Weather {}).after.beliefs.in_trait(:ease) == 3
  expect Scene(grove(), walker(ease: -3), Weather {}).after.beliefs.in_trait(:ease) == -3
}

test "only weather that was noticed is watched for" {
  scene = Scene(grove(), walker(), Weather { gust: 1, shade: 1, warmth: 1 })
  expect scene.noticed == [:character, :weather(:gust), :weather(:warmth)]
  expect scene.after.watching == [:gust, :warmth]
}

test "a short memory forgets the weather after one stop, and a long one never does" {
  forgetful = Mind { ..walker(), watching: [:gust] }
  expect Scene(grove(), forgetful, Weather { warmth: 1 }).after.watching == [:warmth]
  careful = Mind { ..forgetful, memory: :long }
  expect Scene(grove(), careful, Weather { warmth: 1 }).after.watching == [:gust, :warmth]
}
