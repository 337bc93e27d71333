// The controls for the weather.
import icons { Icon }
import ./game
import ./weather { Element, fiercest }
import ./wording

pub fn icon_of(element: Element) -> icons.Drawing {
  match element {
    :gust => icons.wind
    :shade => icons.cloud
    :warmth => icons.sun
  }
}

pub view Dials() {
  <section class="dials" aria-label="The weather">
    for element in Element.all { <Dial element={element}/> }
  </section>
}

view Dial(element: Element) {
  <div class="dial {element.name}" role="group" aria-label={element.label}>
    <h3><Icon name={icon_of(element)}/>{element.label}</h3>
    <div class="notches">
      for strength in 0..=fiercest {
        name = wording.strength_name(strength)
        <button
          aria-label="{name} {element.name}"
          aria-pressed={game.sky.strength(element) == strength}
          disabled={not game.can_set_weather}
          on.click={game.set_weather(element, strength)}
        >
          if strength == 0 { "None" } else { {name} }
        </button>
      }
    </div>
    if game.here.nudge(element) is some(nudge) {
      <p class="effect">
        "{nudge.effect} "
        <span class="toward {nudge.toward.name}">"→ {game.here.act(nudge.toward).label}"</span>
      </p>
      <p class="tags">
        if nudge.cover is some(cover) {
          <span class="tag cover"><b>"Seems a notch weaker. "</b>{cover}</span>
        }
        if game.shown_mind.watching.has(element) {
          <span class="tag watched">
            <b>"Seems a notch stronger. "</b>"{game.journey.wager.traveler} noticed it before."
          </span>
        }
      </p>
    }
  </div>
}
