// The field in which to type a road's number.
import ./game
import ./roads/atlas { road_count }

pub view Signpost() {
  var typed = ""

  fn set_out() {
    if not game.go_to_road(@typed) { return }
    @typed = ""
    Window.focus("go-on")
  }

  <form class="signpost" on.submit={set_out()}>
    <input
      aria-label="Road number"
      aria-describedby="refusal"
      placeholder="Road no."
      inputmode="numeric"
      autocomplete="off"
      value={edit @typed}
      on.input={game.forget_refusal()}
    />
    <button class="ghost" aria-label="Go to road">"Go"</button>
    <div id="refusal" role="alert">
      if game.is_number_refused { <p>"Choose a road from 1 to {road_count}."</p> }
    </div>
  </form>
}
