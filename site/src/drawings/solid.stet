import ../rules/mark { Mark }
import ./frame { Frame }
import ./paths { outlines_path }

pub view Solid(mark: Mark, frame: Frame, color: Literal, label: Str) {
  <svg viewBox={frame.view_box()} role="img" aria-label={label}>
    <path d={outlines_path(mark.outlines)} fill={color} fill-rule="evenodd"/>
  </svg>
}
