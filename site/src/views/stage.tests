import test_tabs { BrowserTab, css, open_tab, wait }
import ../drawings/paths { outlines_path }
import ../drawings/reading { corners_in, numbers_in, radii_in, read_outlines }
import ../geometry/vector { Vector }
import ../link { link_to }
import ../page_helpers { expect_tiny_everywhere, shown_path, tiny_path }
import ../rules/shape { Shape }
import ../rules/shapes { extreme_shapes, scattered_shapes }

with test_tabs

fn number_at(tab: BrowserTab, selector: Str, name: Str) -> F64 {
  (tab.attribute(css(selector), name) else "").to_float() else panic("{selector} has no {name}")
}

test "the counts under the construction are those of the drawing" {
  tab = open_tab("/")

  // The flamingo's outline has 29 pegs, of which 7 are points. So it has 29 bridges and 22 arcs on
  // circles. The wing adds 4 arcs and 2 points, and the eye is one arc.
  expect tab.is_visible("24 circles · 56 arcs · 6 radii · 9 marked points ◇")
  expect tab.count(css("#construction .family circle")) == 24
  expect tab.count(css("#construction .family circle[stroke-dasharray]")) == 11
  expect tab.texts(css(".radii small")).sum(text => numbers_in(text.cut(' ').0)[0]) == 56.0
  expect tab.texts(css("#construction text"))
    == ["Beak", "Tail", "Plume", "Raised toe", "Claw", "Toe"]

  tab.type("Simplicity", "7")
  expect tab.is_visible("13 circles · 29 arcs · 6 radii · 3 marked points ◇")
}

test "the construction lists the mark's radii, and has a diamond for each of its corners" {
  tab = open_tab("/")
  tab.click(each("Flamingo", "Fox", "Whale", "Hare"))
  tab.type("Radii", "8")
  for removed in ["0", "7"] {
    tab.type("Simplicity", removed)
    expect tab.texts(css(".radii b")) == radii_in(shown_path(tab)).map(radius => "{radius}")
    expect tab.count(css("#construction .marked")) == corners_in(shown_path(tab)).size
  }
}

test "the mark runs along every circle in the construction" {
  tab = open_tab("/")
  tab.click("Whale")
  tab.type("Tail", "13")
  strokes = read_outlines(shown_path(tab)).flat_map(outline => outline)
  var checked = 0
  for family in 1..=tab.count(css("#construction .family")) {
    group = "#construction .family:nth-of-type({family}) circle"
    for n in 1..=tab.count(css(group)) {
      values = ["cx", "cy", "r"].map(name => number_at(tab, "{group}:nth-of-type({n})", name))
      (center, radius) = (Vector { x: values[0], y: values[1] }, values[2])
      expect strokes.any(
        stroke => stroke.radius == radius
          and [stroke.from, stroke.to].all(end => end.distance_to(center).is_near(radius, 0.02))
      )
      checked += 1
    }
  }

  expect checked == 14
}

test "a radius is singled out until it's pressed again, or leaves the list" {
  faded = css("#construction .family[opacity='0.13']")
  tab = open_tab("/")
  tab.click("Whale")
  tab.click("Radius 12")
  expect tab.count(faded) == 5
  expect tab.count(css("#construction .family[opacity='1'] circle[r='12']")) == 4
  tab.click("Radius 12")
  expect tab.count(faded) == 0

  // All of the whale's smallest circles are optional.
  tab.click("Radius 12")
  tab.type("Simplicity", "7")
  expect tab.count(faded) == 0 and not tab.is_visible("Radius 12")
}

test "each radius has a color of its own, which stays when simplifying frees another radius" {
  tab = open_tab("/?animal=whale")
  before = radius_colors(tab)
  expect before.size == 6 and Set.of(before.map(((_, color)) => color)).size == 6
  tab.type("Simplicity", "7")
  after = radius_colors(tab)
  expect after.size == 5 and after == before.filter(((radius, _)) => radius != "12")
}

// Each button's radius, and the style that colors it.
fn radius_colors(tab: BrowserTab) -> List<(Text, Text)> {
  tab.texts(css(".radii b"))
    .map(radius => (radius, tab.attribute("Radius {radius}", "style") else panic("no color")))
}

test "the tiny mark is simpler than the full one, and follows the pose" {
  tab = open_tab("/")
  before = tiny_path(tab)
  expect read_outlines(before).size == 1 and corners_in(before).size == 3
  tab.type("Neck", "15")
  expect tiny_path(tab) != before
}

test "the compass draws the mark and then goes, even if the animal changes meanwhile" {
  tab = open_tab("/")
  tab.set_frame_rate(4)
  tab.click("Watch it drawn")
  wait(18s)
  tab.click("Whale")
  expect tab.count(css(".tracing")) == 1
  wait(3s)
  expect tab.count(css(".tracing")) == 0 and tab.is_visible("Watch it drawn")
}

test "the compass can be stopped, and starts again from the beginning" {
  tab = open_tab("/")
  tab.set_frame_rate(10)
  tab.click("Watch it drawn")
  wait(10s)
  tab.click("Stop")
  expect tab.count(css(".tracing")) == 0
  tab.click("Watch it drawn")
  wait(350ms)
  expect (tab.attribute(css(".tracing path"), "d") else "").bytes.count(byte => byte == 'M') == 1
}

test "each corner of the mark has a diamond on it" {
  tab = open_tab("/?animal=fox&a=12&facing=right")
  diamonds = List.filled_by(tab.count(css("#construction .marked")), i => {
    // The first path among the diamonds is the silhouette.
    path =
      tab.attribute(css("#construction .marked:nth-of-type({i + 2})"), "d") else panic("no path")
    place = numbers_in(path[1..].cut('m').0)
    Vector { x: place[0], y: place[1] }
  })

  expect diamonds.size == 9
  for corner in corners_in(shown_path(tab)) {
    expect diamonds.any(diamond => diamond.distance_to(corner) < 0.02)
  }
}

test "there's a notice under the mark if any part of the pose was eased, and only then" {
  emblem = Emblem.of(Shape { pose: [5, 5, 5] })
  frame = Frame.snug(emblem.full.mark)
  var asked = Design { shape: Shape { pose: [5, 5, 5] } }
  expect not ChosenMark.html(asked, emblem, frame).text().contains("been eased.")
  asked.shape.pose[each(0..3)] = 6
  expect ChosenMark.html(asked, emblem, frame).text().contains("been eased.")
}

// The other tests of the rules run as native code, whose sines and cosines may round differently.
test "the page draws both marks as the rules' tests do, and doesn't ease the pose" {
  set_time_limit(3m)
  shape = each(scattered_shapes(1).filter(it => it.most_radii is 4 | 9))
  emblem = Emblem.of(shape)
  tab = open_tab("/{link_to(Design { shape, simplicity: 3 })}")
  expect shown_path(tab) == outlines_path(emblem.simplified(3).mark.outlines)
  expect tab.count(css("#mark .note")) == 0
  expect_tiny_everywhere(tab, outlines_path(emblem.tiny.mark.outlines))
}

test "the button in the construction's corner doesn't cover the name of a fox's ear" {
  tab = open_tab("/?animal=fox&a=-18&b=-20&c=8&plump=-20&radii=7&facing=right")
  ear = tab.bounding_box(css("#construction text", text: "Far ear"))
  expect not ear.overlaps(tab.bounding_box("Watch it drawn"))
}

test "nothing is laid over the names of the points, for any animal or width" {
  set_time_limit(5m)
  shape = each(
    extreme_shapes()
      .filter(it => it.most_radii == 6 and it.plumpness < 0 and it.pose[0] == -it.pose[1])
  )
  tab = open_tab("/{link_to(Design { shape })}")
  for _ in ["left", "right"] {
    for width in [390, 700, 1000, 1280] {
      tab.resize(width, 800)
      covers = tab.bounding_boxes(css(".drawing :is(figcaption, button, .note)"))
      for name in tab.bounding_boxes(css("#construction text")) {
        expect not covers.any(cover => cover.overlaps(name))
      }
    }

    tab.click("Face right")
  }
}
