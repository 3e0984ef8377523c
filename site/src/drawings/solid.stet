import ../rules/mark { Mark }
import ./frame { Frame }
import ./paths { outlines_path }

const even_odd: Literal = "evenodd"

pub view Solid(mark: Mark, frame: Frame, color: Literal, label: Str) {
  <svg viewBox={frame.view_box()} role="img" aria-label={label}>
    <SolidPath mark={mark} color={color}/>
  </svg>
}

// The mark in one color, with its holes open, for an <svg> of any kind.
pub view SolidPath(mark: Mark, color: Literal, class: Literal? = none) {
  // A saved file has these attributes in this order. A plain string would be written first.
  <path class={class} fill-rule={even_odd} d={outlines_path(mark.outlines)} fill={color}/>
}
