// A bar for each cable, so that tension can be seen passing from one to another.
import ../circus
import ../hand
import ../scene/caption { caption }
import ../scene/heat { heat, heat_rgb }
import ../tuner

pub view Harp() {
  live model = circus.show.model
  live singled = if hand.aimed_cable is none { tuner.chosen } else { hand.aimed_cable }

  <figure class="harp">
    <svg
      viewBox="0 0 {max(@model.rig.cables.size, 1)} 100"
      preserveAspectRatio="none"
      aria-hidden="true"
    >
      for index, cable in @model.rig.cables key index {
        tension = @model.tension(cable)
        height = max(100.0 * heat(tension), 4.0).round()
        rgb = heat_rgb(tension)
        <rect
          x={index}
          y={100.0 - height}
          width="0.7"
          height={height}
          fill="rgb({rgb.x} {rgb.y} {rgb.z})"
          class.slack={not @model.is_tight(cable)}
          opacity={if (@singled else index) == index { 1.0 } else { 0.35 }}
        />
      }
    </svg>
    <figcaption>
      "The pull in each cable "
      if @singled is some(index) {
        <span id="cable">{caption(@model, @model.rig.cables[index])}</span>
      }
    </figcaption>
  </figure>
}
