fn at_coat_peg(weathers: [Weather]) -> Play {
  var play = Play(0)
  for weather in weathers {
    play.go_on()
    play.end_beat()
    for element in Element.all { play.set_weather(element, weather.strength(element)) }

    play.go_on()
    play.end_beat()
    play.end_beat()
  }

  play.go_on()
  play
}

const light_touch: List<Weather> = [
  Weather { warmth: 1 },
  Weather { gust: 1 },
  Weather { shade: 2 },
]

test "a win is neither shown nor saved until each beat of the calm scene has ended" {
  var play = at_coat_peg(light_touch), records = Records()
  for expected in [Beat.walking, :lull, :acting, :explaining] {
    play.set_weather(:gust, 3)
    play.go_on()
    play.record_win(edit records)
    expect play.now == expected and play.sky.is_calm()
    expect play.verdict() is none and records == Records()
    play.end_beat()
  }

  play.record_win(edit records)
  expect play.verdict() == some(:won) and records.best("The Coat") == some(4)
}

test "a calm scene that's stepped out of has to be played again from its start" {
  var play = at_coat_peg(light_touch)
  for _ in 0..3 { play.end_beat() }

  play.step_back()
  play.end_beat()
  expect play.now == :choosing and play.position() == 2 and play.sky == Weather { shade: 2 }
  expect play.verdict() is none and play.trip.verdict() is none
}
