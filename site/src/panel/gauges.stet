import ../circus
import ../rules/contact { are_any_touching, narrowest_gap }

pub view Gauges() {
  live rig = circus.show.model.rig
  live tight_count = @rig.cables.count(cable => circus.show.model.is_tight(cable))
  live tightest = @rig.cables.map(cable => circus.show.model.tension(cable)).max() else 0.0
  live gap = narrowest_gap(@rig.poles) else 0.0

  <dl class="gauges">
    <div><dt>"Height"</dt><dd id="height">"{@rig.height().to_fixed(1)} m"</dd></div>
    <div>
      <dt>"Closest poles"</dt>
      <dd id="gap">
        if are_any_touching(@rig.poles) {
          "Touching"
        } else {
          "{(@gap * 100.0).to_fixed(0)} cm apart"
        }
      </dd>
    </div>
    <div><dt>"Tight cables"</dt><dd id="tight">"{@tight_count} of {@rig.cables.size}"</dd></div>
    <div><dt>"Hardest pull"</dt><dd id="tightest">"{@tightest.to_fixed(0)} N"</dd></div>
  </dl>
}
