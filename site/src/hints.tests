// Reads a hint as a player would.
import ./weather { Element, Weather }

pub fn weather_in(hint: Str) -> Weather {
  var weather = Weather {}
  for i, word in ["gentle", "firm", "fierce"] {
    for element in Element.all {
      if hint.contains("{word} {element.name}") { weather.set(element, i + 1) }
    }
  }

  weather
}
