import ./beliefs { Beliefs }
import ./bubbles { Bubbles }
import ./chapters { Chapters }
import ./dials { Dials }
import ./game
import ./ledger { Ledger }
import ./stage { Stage }
import ./story { Story }
import ./toolbar { Toolbar }
import ./verdict { Verdict }

view Page() {
  <main>
    <header>
      <h1>"Reasons of Their Own"</h1>
      <Chapters/>
    </header>
    <Stage>
      <Bubbles/>
      <Beliefs/>
    </Stage>
    <div class="desk">
      <Story/>
      <Workings/>
    </div>
    <footer><Toolbar/></footer>
  </main>
}

// The panel beside the story.
view Workings() {
  if game.can_set_weather {
    <Dials/>
  } else if game.now == :judged {
    <Verdict/>
  } else if game.now.shows_reason() and game.played is some(scene) {
    <Ledger scene={scene}/>
  }
}
