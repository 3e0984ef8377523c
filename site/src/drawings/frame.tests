// No picture or file cuts off the animal or its ball. These tests read the SVG that's written.
import test_tabs { css, open_tab }
import ../design { Design }
import ../geometry/vector { Vector }
import ../link { link_to }
import ../page_helpers { shown_path }
import ../rules/emblem { Emblem }
import ../rules/shapes { extreme_shapes, keeping_some, scattered_shapes }
import ./badge { Badge }
import ./paths { outlines_path }
import ./reading { numbers_in, read_outlines }
import ./sheet { Sheet }

fn dots_on(path: Str) -> List<Vector> {
  strokes = read_outlines(path).flat_map(outline => outline)
  strokes.flat_map(stroke => List.filled_by(12, i => stroke.point(F64(i) / 12.0)))
}

fn expect_within(view_box: Str, path: Str) {
  [left, top, width, height] = numbers_in(view_box) else panic("not a view box")
  expect dots_on(path).all(dot => left < dot.x < left + width and top < dot.y < top + height)
}

// The path is drawn this many times, and each is inside the view box that comes before it.
fn expect_whole(svg: Str, path: Str, times: Int) {
  pieces = svg.split_text(` d="` + path + `"`).list()
  expect pieces.size == times + 1
  for before in pieces[..times] {
    rest = before.split_text(`viewBox="`).list().last() else panic("no view box")
    expect_within(rest.cut('"').0, path)
  }
}

// The ring's radius is 345, and its line is 5 wide.
fn expect_inside_ring(badge: Str, path: Str) {
  expect badge.contains(path) and badge.contains(`r="345"`)
  transform = badge.cut_text("scale(").1 else panic("no transform")
  [scale, x, y] = numbers_in(transform.replace(") translate(", " ").cut(')').0) else panic("odd")
  expect dots_on(path).all(dot => (dot + Vector { x, y }).length() * scale < 342.5)
}

test "the badge and the sheet show the whole animal and ball, however simple the mark is" {
  set_time_limit(5m)
  shape = each(extreme_shapes() + keeping_some(scattered_shapes(1)))
  emblem = Emblem.of(shape)
  for simplicity in [0, emblem.steps.size] {
    design = Design { shape, simplicity, has_ball: true }
    mark = design.version(emblem, simplicity).mark
    path = outlines_path(mark.outlines)
    expect_inside_ring(Badge.html(mark, design.ink.color, "Rovers").text(), path)
    expect_whole(Sheet.html(design, emblem).text(), path, 2)
  }
}

test "the page's own pictures show the whole animal and ball" with test_tabs {
  set_time_limit(3m)
  shape = each(scattered_shapes(1).filter(it => it.most_radii is 4 | 9))
  tab = open_tab("/{link_to(Design { shape, simplicity: 3, has_ball: true })}")
  for holder in ["#mark", "#construction", "#solid-mark"] {
    view_box = tab.attribute(css("{holder} svg[role=img]"), "viewBox") else panic("no view box")
    expect_within(view_box, shown_path(tab))
  }
}

test "the saved mark, badge and sheet show the whole of a stretched hare and its ball"
    with test_tabs {
  set_time_limit(2m)
  tab = open_tab("/?animal=hare&a=20&b=-20&c=20&plump=20&radii=9&ball=yes")
  for piece in ["mark", "badge", "sheet"] { tab.click("Download the {piece} as SVG") }
  [mark, badge, sheet] = tab.downloads() else panic("expected three files")

  // The hare has five outlines of its own.
  path = shown_path(tab)
  expect read_outlines(path).size == 6 and sheet.text().contains(">-92, 872<")
  expect_whole(mark.text(), path, 1)
  expect_inside_ring(badge.text(), path)
  expect_whole(sheet.text(), path, 2)
}
