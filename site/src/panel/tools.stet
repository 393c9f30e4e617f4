import icons { Icon }
import ../circus
import ../commands
import ../hand { Tool }
import ../history
import ../tuner
import ./tuning { TuningForm }

table icon_of(tool: Tool) -> icons.Drawing {
  :pull  => icons.hand
  :strum => icons.music
  :tie   => icons.spline
  :snip  => icons.scissors
  :tune  => icons.ruler
}

pub view Tools() {
  <section class="tools">
    <div class="segmented" role="group" aria-label="Tool">
      for tool in Tool.all {
        <button aria-pressed={hand.tool == tool} on.click={hand.choose(tool)}>
          <Icon name={icon_of(tool)}/>{tool.title}
        </button>
      }
    </div>
    <p id="hint" role="status" class.refused={tuner.refusal is not none}>{hint()}</p>
    if hand.tool == :tune { <TuningForm/> }
    <SecondChances/>
  </section>
}

fn hint() -> Text {
  if hand.loose_end is not none { return "Now choose where the other end goes." }
  match tuner.refusal {
    none => hand.tool.hint
    some(:not_a_number) => "That isn't a number. Type a length in meters, such as 3.25."
    some(:out_of_range) => "A cable's length has to be from 0.10 to 15.00 m."
  }
}

view SecondChances() {
  <div class="buttons">
    <button disabled={not history.can_undo} on.click={commands.undo()}>
      <Icon name={icons.undo_2}/>"Undo"
    </button>
    <button disabled={not history.can_redo} on.click={commands.redo()}>
      <Icon name={icons.redo_2}/>"Redo"
    </button>
    <button on.click={commands.start(circus.show.kit.design)}>
      <Icon name={icons.rotate_ccw}/>"Fresh heap"
    </button>
  </div>
}
