import ./circus
import ./rules/designs { Design }
import ./stage { Stage }

view Page() {
  <main class="dark">
    <div class="stage">
      <Stage/>
      <hgroup>
        <h1><small>"The Floating"</small>" Big Top"</h1>
        <p>"A circus frame whose poles never touch"</p>
      </hgroup>
    </div>
    <aside aria-label="Controls">
      <Bill/>
      <button class="primary" on.click={circus.set_winch(1.0)}>"Wind it up"</button>
    </aside>
  </main>
}

view Bill() {
  <div class="segmented" role="group" aria-label="Frame">
    for design in Design.all {
      <button aria-pressed={circus.show.design == design} on.click={circus.start(design)}>
        {design.title}
      </button>
    }
  </div>
}
