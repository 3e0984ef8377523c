import icons { Icon }
import ../design { Design }
import ../drawings/construction { Construction }
import ../drawings/frame { Frame }
import ../drawings/plan { circles, families }
import ../drawings/solid { Solid }
import ../drawings/tracing { Tracing }
import ../rules/emblem { Emblem }
import ../studio
import ./spotlight { Spotlight }

const milliseconds_per_arc = 380.0

pub view Stage() {
  <section class="stage" aria-label="Emblem">
    <MarkPanel/>
    <ConstructionPanel/>
  </section>
}

view MarkPanel() {
  <figure class="solid">
    <figcaption>"The mark"</figcaption>
    <ChosenMark design={studio.chosen} emblem={studio.emblem} frame={studio.frame}/>
    <Spotlight/>
    <p class="left-out" role="status">{studio.chosen.tiny_notice() else ""}</p>
    <TinySizes/>
  </figure>
}

// No setting is known to need easing, so this takes its emblem, and a test can pass an eased one.
view ChosenMark(design: Design, emblem: Emblem, frame: Frame) {
  <div id="mark">
    <Solid
      mark={design.version(emblem, design.simplicity).mark}
      frame={frame}
      color={design.ink.color}
      label="The {design.shape.animal.name} mark"
    />
    if emblem.pose != design.shape.pose {
      <p class="note">"These radii can't quite draw that pose, so it's been eased."</p>
    }
  </div>
}

view TinySizes() {
  live tiny = studio.emblem.tiny.mark

  <div class="strip sizes">
    <span>"For tiny sizes"</span>
    for pixels in [48, 32, 24, 16] {
      <div style.width="{pixels}px">
        <Solid
          mark={@tiny}
          frame={Frame.snug(@tiny)}
          color={studio.chosen.ink.color}
          label="The tiny mark at {pixels} pixels"
        />
        <small>"{pixels}"</small>
      </div>
    }
  </div>
}

view ConstructionPanel() {
  var pressed: Int? = none
  var progress = 0.0

  live mark = studio.version.mark

  // A radius can leave the list while its button is pressed.
  live singled_out = if @pressed is some(radius) and @mark.radii.has(radius) {
    @pressed
  } else {
    none
  }

  action demonstrate() {
    restart if running

    @progress = 0.0
    var last_frame = await Window.next_frame()
    while @progress < 1.0 {
      now = await Window.next_frame()
      @progress += (now - last_frame) / (milliseconds_per_arc * F64(@mark.arcs().size))
      last_frame = now
    }
  }

  <figure class="drawing">
    <figcaption>"Its construction"</figcaption>
    <div id="construction">
      <svg viewBox={studio.frame.view_box()} role="img" aria-label="The circles behind the mark">
        <g class="backdrop" class.dimmed={demonstrate.running}>
          <Construction
            version={studio.version}
            listed={studio.emblem.radii}
            paper={:night}
            singled_out={@singled_out}
          />
        </g>
        if demonstrate.running { <Tracing arcs={@mark.arcs()} progress={@progress}/> }
      </svg>
      <button
        class="plain watch"
        on.click={if demonstrate.running { demonstrate.stop() } else { demonstrate() }}
      >
        <Icon name={icons.drafting_compass}/>
        if demonstrate.running { "Stop" } else { "Watch it drawn" }
      </button>
      <p class="note">
        "{circles(studio.version).size} circles · {@mark.arcs().size} arcs · "
        "{@mark.radii.size} radii · {@mark.corners.size} marked points ◇"
      </p>
    </div>
    <RadiusButtons singled_out={@singled_out} on.choose={@pressed = value}/>
  </figure>
}

view RadiusButtons(singled_out: Int?, on.choose: Int?) {
  <div class="strip radii" role="group" aria-label="Single out a radius">
    <span>"Radii"</span>
    for family in families(studio.version, studio.emblem.radii) {
      is_pressed = singled_out == family.radius
      <button
        class="plain"
        aria-label="Radius {family.radius}"
        aria-pressed={is_pressed}
        style.color={family.pencil.bright}
        on.click={on.choose(if is_pressed { none } else { family.radius })}
      >
        <b>"{family.radius}"</b>
        <small>{family.arcs.size.with_noun("arc", "arcs")}</small>
      </button>
    }
  </div>
}
