import ../circus

pub view Flops() {
  live verdict = circus.show.verdict()

  <section class="flops">
    <h2>
      "Flop test "
      <span id="verdict" role="status" class.floppy={@verdict is :floppy(_)}>
        match @verdict {
          :moving => "Settling…"
          :firm => "No flops found"
          :floppy(ways) => "{ways.with_noun("way", "ways")} to flop"
        }
      </span>
    </h2>
    <p>
      if circus.singled_flop is some(index) {
        "Way {index + 1} of {circus.show.watch.flops.size}. Nudge it, and see how little holds it back."
      } else {
        "Once the frame is calm, arrows mark where a small push meets almost no resistance."
      }
    </p>
    <div class="buttons">
      <button disabled={@verdict is not :floppy(_)} on.click={circus.single_out_next_flop()}>
        if circus.singled_flop is none { "Show one" } else { "Next one" }
      </button>
      <button disabled={circus.singled_flop is none} on.click={circus.nudge()}>"Nudge it"</button>
      <button disabled={circus.singled_flop is none} on.click={circus.show_all_flops()}>
        "Show all"
      </button>
    </div>
  </section>
}
