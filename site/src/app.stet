import ./dials { Dials }
import ./game
import ./stage { Stage }
import ./story { MainButton, Story, Verdict }
import ./wording

view Page() {
  <main>
    <header><h1>"Reasons of Their Own"</h1></header>
    <Stage>
      if game.now.shows_reason() and game.played is some(scene) {
        <p class="thought">{wording.thought(game.here, scene)}</p>
      }
    </Stage>
    <div class="desk">
      <Story/>
      if game.can_set_weather { <Dials/> } else if game.now == :judged { <Verdict/> }
    </div>
    <footer><MainButton/></footer>
  </main>
}
