// Every degree of simplicity side by side, with what each step changed.
import ../drawings/frame { Frame }
import ../drawings/paths { outlines_path }
import ../rules/silhouette { area }
import ../studio
import ./difference { Difference }

pub view Ladder() {
  live whole = area(studio.emblem.full.mark.outlines)
  live paths = List.filled_by(
    studio.emblem.steps.size + 1,
    removed => outlines_path(studio.emblem.simplified(removed).mark.outlines),
  )
  live frame = Frame.around(studio.emblem.full.mark.arcs(), 0.03)

  <section aria-labelledby="ladder-title">
    <hgroup>
      <h2 id="ladder-title">"One circle at a time"</h2>
      <p>
        "Each step removes the optional circle that changes the silhouette least. The change is in color."
      </p>
    </hgroup>
    <div class="ladder">
      for removed, path in @paths key removed {
        <button
          class="plain"
          aria-pressed={studio.chosen.simplicity == removed}
          on.click={studio.change(it => it.simplicity = removed)}
        >
          <Difference
            class="picture"
            frame={@frame}
            silhouette={path}
            between={if removed > 0 { (@paths[removed - 1], path) } else { none }}
          />
          if studio.emblem.steps.get(removed - 1) is some(step) {
            <span>"− {step.feature}"</span>
            <small>"{(100.0 * step.area / @whole).to_fixed(1)}%"</small>
          } else {
            <span>"Every circle"</span>
          }
        </button>
      }
    </div>
  </section>
}
