// The verdict on the pose that's on the easel, and the controls for it.
import icons { Icon }
import ./anatomy { limbs }
import ./bones
import ./book
import ./captions
import ./controls
import ./pen
import ./pose { Pose, Stance }
import ./stage
import ./study { Study }
import ./weight { weigh }

pub view Panel() {
  <aside aria-label="This pose" tabindex="-1">
    if pen.shown is some(placed) and stage.position is some(position) {
      <Verdict study={placed.study} pose={position.pose}/>
    } else {
      <section class="verdict">
        <h2>"An empty beam"</h2>
        <p>"Try a C, an S, or an arch that comes back down to the beam."</p>
      </section>
    }
    <Controls/>
    if pen.shown is some(placed) { <Limbs study={placed.study}/> }
  </aside>
}

// It judges the pose that she has reached so far. A screen reader waits until she has arrived.
view Verdict(study: Study, pose: Pose) {
  live weighing = weigh(pose)

  <section
    class="verdict"
    class.steady={@weighing.is_balanced()}
    class.unsteady={not @weighing.is_balanced()}
  >
    <h2 aria-live="polite" aria-busy={stage.is_moving}>{captions.verdict(@weighing)}</h2>
    if not @weighing.is_balanced() and not study.is_balanced() {
      <button class="small" on.click={controls.steady()}>"Steady her"</button>
    }
    <p>{captions.explanation(@weighing)}</p>
  </section>
}

view Controls() {
  <div class="controls">
    <span id="stance-label">"Stands on her"</span>
    <div class="segmented" role="group" aria-labelledby="stance-label">
      for stance in Stance.all {
        <button aria-pressed={controls.stance == stance} on.click={controls.stand_on(stance)}>
          {stance.label}
        </button>
      }
    </div>
    <button disabled={book.current is none} on.click={controls.turn_around()}>
      <Icon name={icons.arrow_left_right}/>"Turn around"
    </button>
    <button on.click={controls.surprise()}><Icon name={icons.dices}/>"Surprise me"</button>
    <Switches/>
  </div>
}

view Switches() {
  <div class="switches">
    // It follows the easel, so it goes off as soon as a stroke parts the two limbs.
    <label>
      <input
        type="checkbox"
        role="switch"
        disabled={book.current is none}
        checked={pen.shown?.study.is_together else false}
        on.change={controls.keep_together(checked)}
      />
      if controls.stance.is_on_feet() { "Arms together" } else { "Legs together" }
    </label>
    <label>
      <input
        type="checkbox"
        role="switch"
        checked={bones.are_shown}
        on.change={bones.show(checked)}
      />
      "Show her bones"
    </label>
  </div>
}

view Limbs(study: Study) {
  <ul class="limbs" aria-label="Her limbs">
    for limb in limbs {
      master = study.master(limb)
      <li class="by-{study.master(study.takes_angles_from(limb)).name}">
        <span><b>{limb.label}</b>" {master.label}"</span>
        if stage.borne.first_where(each => each.limb == limb) is some(share) {
          <b class="share">"{share.percent}%"</b>
        }
        if master == :stroke {
          <button class="link" aria-label="Free her {limb.label}" on.click={controls.release(limb)}>
            "Free"
          </button>
        }
      </li>
    }
  </ul>
  if captions.strained(study.pose) is some(note) { <p class="strained">{note}</p> }
  <p class="tip">
    "To direct a limb, drag it, or draw outward from the purple dot at her shoulder or hip."
  </p>
}
