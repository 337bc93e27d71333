// The field in which to type a road's number.
import ./game
import ./main_button
import ./refusal
import ./roads/atlas { road_count }

pub view Signpost() {
  var typed = ""

  fn set_out() {
    number = atlas.read_number(@typed) else return refusal.show()
    game.open_chapter(:road(number))
    @typed = ""
    main_button.focus()
  }

  <form class="signpost" on.submit={set_out()}>
    <input
      aria-label="Road number"
      aria-describedby="refusal"
      placeholder="Road no."
      inputmode="numeric"
      autocomplete="off"
      value={edit @typed}
      on.input={refusal.forget()}
    />
    <button class="ghost" aria-label="Go to road">"Go"</button>
    <div id="refusal" role="alert">
      if refusal.is_shown { <p>"Choose a road from 1 to {road_count}."</p> }
    </div>
  </form>
}
