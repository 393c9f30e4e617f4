import icons { Icon }
import ../circus
import ../commands
import ../hand { Tool }

table icon_of(tool: Tool) -> icons.Drawing {
  :pull  => icons.hand
  :strum => icons.music
  :tie   => icons.spline
  :snip  => icons.scissors
}

pub view Tools() {
  <section class="tools">
    <div class="segmented" role="group" aria-label="Tool">
      for tool in Tool.all {
        <button aria-pressed={hand.tool == tool} on.click={hand.choose(tool)}>
          <Icon name={icon_of(tool)}/>{tool.title}
        </button>
      }
    </div>
    <p id="hint" role="status">
      if hand.loose_end is none { {hand.tool.hint} } else { "Now choose where the other end goes." }
    </p>
    <SecondChances/>
  </section>
}

view SecondChances() {
  <div class="buttons">
    <button disabled={not circus.can_undo} on.click={commands.undo()}>
      <Icon name={icons.undo_2}/>"Undo"
    </button>
    <button disabled={not circus.can_redo} on.click={commands.redo()}>
      <Icon name={icons.redo_2}/>"Redo"
    </button>
    <button on.click={commands.start(circus.show.design)}>
      <Icon name={icons.rotate_ccw}/>"Fresh heap"
    </button>
  </div>
}
