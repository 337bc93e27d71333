// The bar along the bottom: ways to go back, the road so far, and the way on.
import icons { Icon }
import ./game
import ./main_button { MainButton }
import ./wording

pub view Toolbar() {
  <Tool
    label="Step back"
    icon={icons.undo_2}
    is_off={not game.can_step_back}
    on.use={game.step_back()}
  />
  <Tool
    label="Start over"
    icon={icons.rotate_ccw}
    is_off={game.now == :prologue}
    on.use={game.start_over()}
  />
  <Tool
    label="Hint"
    icon={icons.feather}
    is_off={not game.can_set_weather}
    on.use={game.ask_for_hint()}
  />
  <Route/>
  <div class="figures">
    if game.chapter is :road(_) { <p class="road-number">{game.journey.wager.title}</p> }
    <p class="breath" data-tip="Each notch of weather takes one breath.">
      "Breath " <b>{game.breath}</b> ", par {game.journey.wager.par}"
    </p>
  </div>
  <MainButton/>
}

// A tool that has been used may be disabled next, so it hands the focus to the main button.
view Tool(label: Str, icon: icons.Drawing, is_off: Bool, on.use) {
  <button
    class="ghost"
    aria-label={label}
    data-tip={label}
    disabled={is_off}
    on.click={
      on.use()
      main_button.focus()
    }
  >
    <Icon name={icon}/>
    <span>{label}</span>
  </button>
}

view Route() {
  <ol class="route" aria-label="The road">
    seen = game.now.scenes_seen(game.position)
    for i, stop in game.journey.itinerary(seen) key i {
      <li
        class={if i < seen { wording.scene_class(game.journey.scenes[i]) } else { "ahead" }}
        aria-current={
          if i == game.position and game.now != :prologue { some("step") } else { none }
        }
      >
        <span>
          if stop is some(known) { {wording.map_label(known)} } else { "Fork" }
        </span>
      </li>
    }
  </ol>
}
