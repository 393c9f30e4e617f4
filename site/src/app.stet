import ./circus
import ./hand
import ./panel/flops { Flops }
import ./panel/gauges { Gauges }
import ./panel/press { Press }
import ./panel/winch { Winch }
import ./rules/designs { Design }
import ./stage { Stage }

view Page() {
  <main class="dark">
    <div class="stage">
      <Stage/>
      <hgroup>
        <h1><small>"The Floating"</small>" Big Top"</h1>
        <p>"A circus frame whose poles never touch"</p>
      </hgroup>
    </div>
    <aside aria-label="Controls">
      <Bill/>
      <Winch/>
      <Press/>
      <Flops/>
      <Gauges/>
    </aside>
  </main>
}

view Bill() {
  <div class="segmented" role="group" aria-label="Frame">
    for design in Design.all {
      <button
        aria-pressed={circus.show.design == design}
        on.click={
          hand.drop_everything()
          circus.start(design)
        }
      >
        {design.title}
      </button>
    }
  </div>
}
