import ../drawings/frame { Frame }

// A gray silhouette, with the difference between two marks in color. The marks are path data.
pub view Difference(
  frame: Frame,
  silhouette: Str,
  between: (Text, Text)?,
  children: view(),
  ...svg,
) {
  <svg viewBox={frame.view_box()} fill-rule="evenodd" aria-hidden="true" ...>
    <path class="silhouette" d={silhouette}/>
    // Two shapes in one even-odd path leave ink just where they differ.
    if between is some((before, after)) { <path class="changed" d={before + after}/> }
    children()
  </svg>
}
