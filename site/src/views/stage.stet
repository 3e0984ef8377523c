import ../drawings/solid { Solid }
import ../studio

pub view Stage() {
  <section class="stage" aria-label="Emblem">
    <figure id="mark">
      <figcaption>"The mark"</figcaption>
      <Solid
        mark={studio.version.mark}
        frame={studio.stage}
        color="#e0485c"
        label="The {studio.shape.animal.name} mark"
      />
      if studio.drawn.pose != studio.shape.pose {
        <p class="note">"These radii can't quite draw that pose, so it's been eased."</p>
      }
    </figure>
  </section>
}
