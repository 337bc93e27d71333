// Each of these tries all five hundred roads.
import codec
import sha256
import ../journey { Journey }
import ../model { Walker }
import ../planner
import ../weather { Element, Weather }

test "the travelers take turns, with their own goal, memory and calm scene" {
  expect numbers.size == 500 and lines.lines().size == 500
  for number in numbers {
    (wager, tale) = (road(number), wagers[(number - 1) % 5])
    expect wager.traveler == ["Dr. Quill", "Barnaby", "Crake", "Wren", "Captain Bray"][number % 5]
    expect (wager.person, wager.goal, wager.last_stop) == (tale.person, tale.goal, tale.last_stop)
    expect wager.mind.memory == tale.mind.memory
    expect wager.road.size == (if number <= 250 { 4 } else { 5 })
  }
}

test "each road's number can be read, and nothing else is taken for one" {
  for number in numbers { expect read_number("{number}") == some(number) }

  expect read_number(" 037 ") == some(37)
  for text in [
    "0", "501", "-3", "2.5", "", " ", "news", "1e2", "0x10", "3 7", "7th", "18446744073709551623",
  ] {
    expect read_number(text) is none
  }
}

// The planner is proved to find the lightest win, so this leaves no lighter one untried.
test "every road is won in exactly its par, which is at least 4, and never in less" {
  set_time_limit(4m)
  for number in numbers {
    var journey = Journey(road(number))
    plan = planner.lightest_win(journey) else panic("road {number} can't be won")
    for weather in plan.weathers + [Weather {}] { journey.play(weather) }

    expect journey.verdict() == some(:won)
    expect journey.breath() == journey.wager.par and journey.wager.par == par(number)
    expect par(number) >= 4
  }
}

test "the plain model finds the same pars" {
  set_time_limit(4m)
  for wager in numbers.map(road) {
    var known = Map<Walker, Int?>()
    expect model.set_out(wager).least_breath(wager, edit known) == wager.par
  }
}

test "no road is won by making the same weather at every stop" {
  for wager in numbers.map(road) {
    var journey = Journey(wager)
    for weather in model.all_weathers {
      journey.rewind(0)
      while not journey.is_over() { journey.play(weather) }

      expect journey.verdict() == some(:lost)
    }
  }
}

// The names of the stops before the calm one, for each way that the forks could go.
fn routes(wager: Wager) -> List<List<Text>> {
  var found: List<List<Text>> = [[]]
  for position in 0..wager.road.size {
    names = Set.of(mind.Choice.all.map(kept => copy wager.stop_at(position, kept).name))
    var longer = List<List<Text>>()
    for name in names { longer.extend(found.map(route => route + [name])) }

    found = longer
  }

  found
}

test "no journey meets a stop twice, and no two roads have the same stops in the same order" {
  var seen = Set<List<Text>>()
  for wager in numbers.map(road) {
    for route in routes(wager) {
      expect Set.of(route + [wager.last_stop.name]).size == wager.road.size + 1
      expect not seen.has(route + [wager.traveler])
      seen.add(route + [wager.traveler])
    }
  }
}

test "each stop is on at least ten roads" {
  roads = numbers.map(road)
  for traveler in travelers.in_turn {
    theirs = roads.filter(wager => wager.person == traveler.tale.person)
    for stop in traveler.stops {
      expect theirs.count(wager => wager.stops().any(other => other.name == stop.name)) >= 10
    }
  }
}

test "every belief that counts on a road has its scale in the picture" {
  for wager in numbers.map(road) {
    for stop in wager.stops() { expect wager.traits().has(stop.helped_by else stop.about) }
  }
}

test "Wren's crossroads leads to the wood or the village, and no other stop leads to a fork" {
  for wager in numbers.map(road) {
    expect not wager.forks_at(0)
    for position in 0..wager.road.size {
      is_parting = wager.person == :wren and wager.stop_at(position, :habit).place == :crossroads
      ways = mind.Choice.all.map(kept => wager.stop_at(position + 1, kept).place)
      expect wager.forks_at(position + 1) == is_parting
        and (not is_parting or ways == [:wood, :inn])
    }
  }
}

// All of his other stops speak of a man in a coat, and so does losing at the inn.
test "once Barnaby's coat is off, all that's left for him to do is hang it up" {
  for wager in numbers.map(road).filter(wager => wager.person == :barnaby) {
    var walkers = Set.of([model.set_out(wager)])
    for position in 0..wager.road.size {
      var further = Set<Walker>()
      for walker in walkers {
        for weather in model.all_weathers { further.add(walker.after(wager, weather)) }
      }

      walkers = further
      if wager.stop_at(position, :habit).change.gesture != :rest_on_coat { continue }
      expect position == wager.road.size - 1
      for walker in walkers { expect walker.kept == :habit or walker.wins(wager) }
    }
  }
}

// All that decides how a stop plays, and none of its words.
fn workings(stop: Stop) -> Text {
  nudges = Element.all.map(element => {
    "{stop.nudge(element)?.toward.name else "none"} {stop.covers(element)}"
  })

  onlooker = stop.onlooker.map(given => "{given.explains.name} {given.hidden_by.name}") else "none"
  help = stop.helped_by?.name else "none"
  "{stop.place.name} {stop.about.name} {help} {stop.reluctance} {nudges.join(" ")} {onlooker}"
}

// If this fails, undo the change. The roads share stops with the five wagers, so it may be there.
test "each number gives the road that it gave when it was first released" {
  described = numbers.map(road).map(wager => {
    beliefs = Trait.all.map(about => "{wager.mind.beliefs.in_trait(about)}")
    forks = List.filled_by(wager.road.size, position => "{wager.forks_at(position)}")
    heading = "{wager.title} {wager.person.name} {wager.mind.memory.name} {wager.par}"
    ([heading] + beliefs + forks + wager.stops().map(workings)).join(", ")
  })

  expect codec.hex(sha256.sha256(described.join("\n")))
    == "baec0f409e17fab0a1da9923a777ba5970ea561dc2d1c15b6b7b861de3523f44"
}
