// The small buttons in the corner of the stage, and the help that one of them opens.
import icons { Icon }
import widgets/dialog
import widgets/shortcuts
import ../circus
import ../commands
import ../cutting_list
import ../sound

pub view Corner() {
  var shows_help = false

  <div class="corner">
    <IconButton
      label="Slow motion"
      icon={icons.snail}
      aria-pressed={circus.is_slow}
      on.click={circus.toggle_slow_motion()}
    />
    <IconButton
      label="Mute"
      icon={if sound.is_muted { icons.volume_x } else { icons.volume_2 }}
      aria-pressed={sound.is_muted}
      on.click={sound.toggle_mute()}
    />
    <IconButton label="How it works" icon={icons.info} on.click={@shows_help = true}/>
    <button class="lister" aria-pressed={cutting_list.is_open} on.click={cutting_list.toggle()}>
      "Cutting list"
    </button>
  </div>
  if @shows_help { <Help on.close={@shows_help = false}/> }
}

view IconButton(label: Str, icon: icons.Drawing, ...button) {
  <button class="icon" aria-label={label} data-tip={label} ...><Icon name={icon}/></button>
}

view Help(on.close) {
  <dialog.Dialog class="help" aria-label="Help" on.close={on.close()}>
    <h2 tabindex="-1" autofocus>"How does it stay up?"</h2>
    <p>
      "The poles push out, the cables pull in, and neither can win. That's tensegrity. "
      "There's no trick here: the winch only shortens the cables, and the frame finds its own shape."
    </p>
    <p>
      "Slack cables are gray, and droop. Tight ones glow orange, then gold, then pink as the pull "
      "grows, and a spark runs down any whose pull has just jumped."
    </p>
    <p>
      "Green arrows mark a flop: a motion that takes no more than 0.12 N, on average, to push by "
      "2 cm. A pole weighs about 80 times that."
    </p>
    <shortcuts.Sheet commands={commands.keys}/>
    <button class="primary" on.click={on.close()}>"Back to the ring"</button>
  </dialog.Dialog>
}
