import ../cast { Gesture }
import ../weather { Element }

test "each traveler has eight stops, at different places from each other and from the calm scene" {
  for traveler in in_turn {
    with_calm = traveler.stops.list() + [traveler.tale.last_stop]
    expect traveler.stops.size >= 8
    expect Set.of(with_calm.map(stop => stop.place)).size == with_calm.size
    expect Set.of(with_calm.map(stop => stop.name)).size == with_calm.size
  }
}

test "every stop has all of its words" {
  for stop in in_turn.flat_map(traveler => traveler.stops.list()) {
    var words: List<Text> = [stop.name, stop.setting, stop.change.undoing]
    for act in [stop.habit, stop.change] { words.extend([act.label, act.deed, act.boast]) }
    for element in Element.all {
      nudge = stop.nudge(element) else panic("{stop.name} has no {element.name}")
      words.extend([nudge.effect, nudge.excuse])
    }

    if stop.onlooker is some(onlooker) {
      words.extend([onlooker.name, onlooker.clue, onlooker.excuse])
    }

    expect words.all(text => not text.is_blank()) and stop.habit.undoing.is_blank()
  }
}

test "an onlooker's clue names the element that sends them away" {
  for stop in in_turn.flat_map(traveler => traveler.stops.list()) {
    onlooker = stop.onlooker else continue
    expect Element.all.filter(element => onlooker.clue.contains(element.name))
      == [onlooker.hidden_by]
  }
}

test "only the three stops from The Coat change how anyone is dressed" {
  for traveler in in_turn {
    lasting = traveler.stops
      .flat_map(stop => [stop.habit.gesture, stop.change.gesture])
      .filter(gesture => gesture.is_lasting())
    expected: List<Gesture> = if traveler.tale.person == :barnaby {
      [:unbutton, :doff, :rest_on_coat]
    } else {
      []
    }

    expect lasting == expected
  }
}
