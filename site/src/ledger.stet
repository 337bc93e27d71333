// After an act, shows how the traveler weighed each thing that might have caused it.
import ./game
import ./reasons { Cause }
import ./scene { Scene }
import ./wording

// This is as plain as anything gets: fierce weather that's being watched for.
const plainest = 8

pub view Ledger(scene: Scene) {
  <section class="ledger" aria-label="Possible reasons">
    <h3>
      "“Now why did I do that?” " <small>"The most obvious cause that fits gets the credit."</small>
    </h3>
    <ul>
      for cause in reasons.present(game.here, scene.weather) key cause {
        <Suspect scene={scene} cause={cause}/>
      }
    </ul>
  </section>
}

view Suspect(scene: Scene, cause: Cause) {
  plainness = reasons.plainness(game.here, scene.before, scene.weather, cause)

  <li
    class={match cause {
      :weather(element) => element.name
      :character => "character"
      :onlooker => "onlooker"
    }}
    class.credited={cause == scene.reason}
    class.unfit={not reasons.fits(game.here, cause, scene.choice)}
  >
    <span class="cause">{wording.cause_name(game.here, cause)}</span>
    <span class="bar" role="img" aria-label="{plainness} of {plainest} for plainness">
      <i style.width="{F64(plainness) * 100 / F64(plainest)}%"></i>
    </span>
    <span class="finding">{wording.finding(game.here, scene, cause)}</span>
  </li>
}
