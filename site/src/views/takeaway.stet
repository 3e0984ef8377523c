import icons { Icon }
import extra/zoomable { Zoomable }
import ../downloads
import ../drawings/badge { Badge }
import ../drawings/frame { Frame }
import ../drawings/sheet { Sheet }
import ../drawings/solid { Solid, SolidPath }
import ../rules/mark { Mark }
import ../studio

table Piece | id: Literal  | label: Str  | purpose: Str {
  mark      | "solid-mark" | "mark"      | "For shirts, flags and letters."
  tiny      | "tiny-mark"  | "tiny mark" | "Bolder and barer, for tabs and pins."
  badge     | "badge"      | "badge"     | "For patches, stickers and mugs."
  sheet     | "sheet"      | "sheet"     | "Every circle and compass setting, for the clubhouse wall."
}

pub view Takeaway() {
  <section id="takeaway" aria-labelledby="takeaway-title">
    <hgroup>
      <h2 id="takeaway-title">"Take it away"</h2>
      <p>"An SVG stays crisp at any size. A PNG goes where an SVG won't."</p>
    </hgroup>
    <div class="offers">
      <MarkOffer piece={:mark} mark={studio.version.mark} pixels={2048}/>
      <TinyOffer mark={studio.emblem.tiny.mark}/>
      <BadgeOffer/>
    </div>
    <SheetOffer/>
  </section>
}

// The children go under the mark, in its sample.
view MarkOffer(piece: Piece, mark: Mark, pixels: Int, notice: Text? = none, children: view()) {
  live color = studio.chosen.ink.color

  <article>
    <div class="sample" id={piece.id}>
      <div style.max-width="{pixels}px">
        <Solid mark={mark} frame={Frame.snug(mark)} color={@color} label={studio.chosen.title()}/>
      </div>
      children()
    </div>
    <Caption piece={piece} notice={notice}>
      <Download
        piece={piece}
        format="PNG"
        on.press={downloads.save_png(file_name(piece), mark, @color, pixels)}
      />
    </Caption>
  </article>
}

view TinyOffer(mark: Mark) {
  <MarkOffer piece={:tiny} mark={mark} pixels={64} notice={studio.chosen.tiny_notice()}>
    <p class="browser-tab" aria-hidden="true">
      <svg viewBox={Frame.snug(mark).view_box()}>
        <SolidPath mark={mark} color={studio.chosen.ink.color}/>
      </svg>
      <span>{studio.chosen.title()}</span>
      "×"
    </p>
  </MarkOffer>
}

view BadgeOffer() {
  <article>
    <div class="sample" id={Piece.badge.id}>
      <div>
        <Badge
          mark={studio.version.mark}
          color={studio.chosen.ink.color}
          title={studio.chosen.title()}
        />
      </div>
    </div>
    <Caption piece={:badge}/>
  </article>
}

view SheetOffer() {
  <article>
    <div class="sheet" id={Piece.sheet.id}>
      <Zoomable label="A closer look at the sheet">
        <Sheet design={studio.chosen} emblem={studio.emblem}/>
      </Zoomable>
    </div>
    <Caption piece={:sheet}>
      <button class="small" aria-label="Print the sheet" on.click={Window.print()}>
        <Icon name={icons.printer}/>"Print"
      </button>
    </Caption>
  </article>
}

// Every piece can be saved as SVG. The children are its other buttons.
view Caption(piece: Piece, notice: Text? = none, children: view()) {
  <footer>
    <h3>"The {piece.label}"</h3>
    <Download piece={piece} format="SVG" on.press={downloads.save_svg(file_name(piece), piece.id)}/>
    children()
    <p>{piece.purpose}</p>
    if notice is some(text) { <p class="left-out">{text}</p> }
  </footer>
}

view Download(piece: Piece, format: Str, on.press) {
  <button class="small" aria-label="Download the {piece.label} as {format}" on.click={on.press()}>
    <Icon name={icons.download}/>
    {format}
  </button>
}

fn file_name(piece: Piece) -> Text { "{studio.shape.animal.name}-{piece.id}" }
