import widgets/shortcuts
import widgets/toasts
import widgets/tooltips
import ./circus
import ./commands
import ./cutting_list
import ./panel/tools { Tools }
import ./panel/corner { Corner }
import ./panel/cutting { CuttingList }
import ./panel/flops { Flops }
import ./panel/gauges { Gauges }
import ./panel/harp { Harp }
import ./panel/press { Press }
import ./panel/winch { Winch }
import ./rules/designs { Design }
import ./scene/patter { patter }
import ./sound { BrowserSpeaker, Speaker }
import ./stage { Stage }

with Speaker = BrowserSpeaker {}

// No note gets round the mute button.
claim never uses Speaker except [sound.play_note]

view Page() {
  var listener = shortcuts.Listener()

  fn run_key(event: KeyEvent) {
    commands.run(@listener.press(event, commands.keys) else return, event.repeat)
  }

  <main class="dark" on.keydown={run_key(event)}>
    <div class="stage">
      <Stage/>
      <hgroup>
        <h1><small>"The Floating"</small>" Big Top"</h1>
        <p>"A circus frame whose poles never touch"</p>
      </hgroup>
      <Corner/>
      <p id="patter">{patter(circus.show)}</p>
    </div>
    <aside aria-label="Controls">
      if cutting_list.is_open { <CuttingList/> }
      <Bill/>
      <Winch/>
      <Press/>
      <Tools/>
      <Flops/>
      <Gauges/>
      <Harp/>
    </aside>
    <toasts.ToastList/>
    <tooltips.Tooltips/>
  </main>
}

view Bill() {
  <div class="segmented" role="group" aria-label="Frame">
    for design in Design.all {
      <button aria-pressed={circus.show.kit.design == design} on.click={commands.start(design)}>
        {design.title}
      </button>
    }
  </div>
}
