import extra/zoomable { Zoomable }
import ../drawings/sheet { Sheet }
import ../studio

pub view Takeaway() {
  <section id="takeaway" aria-labelledby="takeaway-title">
    <hgroup><h2 id="takeaway-title">"Take it away"</h2></hgroup>
    <div class="sheet">
      <Zoomable label="A closer look at the sheet">
        <Sheet design={studio.chosen} emblem={studio.drawn}/>
      </Zoomable>
    </div>
  </section>
}
