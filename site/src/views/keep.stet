// A toggle for each feature, with a picture of where it is.
import icons { Icon }
import ../commands
import ../drawings/frame { Frame }
import ../drawings/paths { outlines_path }
import ../drawings/spots { ring_round }
import ../rules/emblem { Emblem }
import ../rules/joining { join }
import ../rules/shape { Shape }
import ../studio
import ./difference { Difference }
import ./spotlight { point_out }

pub view Keep() {
  // The pictures are of the animal at rest, so that moving a slider doesn't redraw them.
  live at_rest = Shape { animal: studio.shape.animal, faces_right: studio.shape.faces_right }
  live emblem = Emblem.of(@at_rest)

  <fieldset class="keep">
    <legend>"Keep"</legend>
    for feature in @at_rest.animal.features() {
      is_kept = studio.shape.kept.has(feature)
      <button
        class="plain"
        aria-pressed={is_kept}
        on.click={commands.toggle(feature)}
        on.mouseenter={point_out(feature)}
        on.mouseleave={point_out(none)}
        on.focus={point_out(feature)}
        on.blur={point_out(none)}
      >
        <Picture emblem={@emblem} feature={feature}/>
        <span>{feature}</span>
        if is_kept { <span class="tick"><Icon name={icons.check}/></span> }
      </button>
    }
  </fieldset>
}

view Picture(emblem: Emblem, feature: Str) {
  whole = outlines_path(emblem.full.mark.outlines)
  without = join(emblem.full.sketch.without(feature), emblem.radii) else panic("not joined")
  ring = ring_round(feature, emblem.full.sketch)

  <Difference
    class="picture"
    frame={Frame.snug(emblem.full.mark)}
    silhouette={whole}
    between={(whole, outlines_path(without))}
  >
    <circle cx={ring.center.x.round()} cy={ring.center.y.round()} r={ring.radius.round()}/>
  </Difference>
}
