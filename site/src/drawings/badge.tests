import test_tabs { open_tab }
import ../page_helpers { shown_path }
import ../rules/emblem { Emblem }
import ../rules/shape { Shape }

test "the mark stays clear of the badge's inner ring" (shape: Shape) {
  mark = Emblem.of(shape).full.mark
  round = enclosing_circle(mark)
  for arc in mark.arcs() {
    for i in 0..=30 {
      expect arc.point(F64(i) / 30.0).distance_to(round.center) * mark_radius / round.radius < 325.0
    }
  }
}

test "the badge's file has the mark, the color and the name" with test_tabs {
  tab = open_tab("/?animal=whale&simple=1&ink=sea&club=Harbor%20Swimmers")
  tab.click("Download the badge as SVG")
  [file] = tab.downloads() else panic("expected one file")
  expect file.name == "whale-badge.svg"
  for part in [shown_path(tab), `fill="#1e5c99"`, ">Harbor Swimmers</textPath>"] {
    expect file.text().contains(part)
  }
}
