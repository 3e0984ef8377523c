// The ball, as the page shows it.
import test_tabs { BrowserTab, css, open_tab, role, wait }
import ../drawings/reading { Stroke, radii_in, read_outlines }
import ../geometry/vector { Vector }
import ../page_helpers {
  expect_tiny_everywhere, path_for, shown_path, simplicity_reading, tiny_path,
}
import ../rules/shape { Shape }

with test_tabs

// The ball's radius, name and center, as the sheet lists them.
fn listed_ball(tab: BrowserTab) -> List<Text> {
  cells = tab.texts(css(".sheet .center text"))
  at = cells.find("Ball") else return []
  cells[at - 1..at + 2]
}

// The mark is this animal, followed by one disc, which the sheet lists.
fn expect_ball(tab: BrowserTab, animal: Str, radius: Int, x: Int, y: Int) {
  rest = shown_path(tab).strip_prefix(animal) else panic("the animal has changed")
  [ball] = read_outlines(rest) else panic("expected one more outline")
  for stroke in ball {
    for place in [stroke.from, stroke.point(0.5)] {
      expect place.distance_to(Vector { x: F64(x), y: F64(y) }).is_near(F64(radius), 0.71)
    }
  }

  expect radii_in(rest) == [radius] and listed_ball(tab) == ["{radius}", "Ball", "{x}, {y}"]
}

fn strokes_shown(tab: BrowserTab) -> List<Stroke> {
  read_outlines(shown_path(tab)).flat_map(outline => outline)
}

test "the switch gives a hare a ball, which is counted, listed and linked" {
  tab = open_tab("/?animal=hare")
  expect not tab.is_checked(role(:switch, "Ball")) and listed_ball(tab).is_empty()
  expect tab.is_visible("25 circles · 59 arcs · 6 radii · 8 marked points ◇")

  tab.click(role(:switch, "Ball"))
  expect_ball(tab, path_for(Shape { animal: :hare }), 46, -49, 799)
  expect tab.is_visible("26 circles · 60 arcs · 6 radii · 8 marked points ◇")
  expect tab.texts(css(".sheet .summary")) == ["A hare in 60 arcs of 6 radii"]
  expect tab.texts(css("[aria-label='Radius 46'] small")) == ["9 arcs"]
  for place in ["#construction", "#sheet"] {
    expect tab.count(css("{place} circle[cx='-48.76'][cy='799.13'][r='46']")) == 1
  }

  tab.click("Copy link")
  expect (tab.copied() else "").ends_with("&club=&ball=yes")
}

test "facing right, the hare and its ball are the mirror image" {
  left = strokes_shown(open_tab("/?animal=hare&ball=yes"))
  tab = open_tab("/?animal=hare&ball=yes&facing=right")
  expect_ball(tab, path_for(Shape { animal: :hare, faces_right: true }), 46, 1049, 799)

  right = strokes_shown(tab)
  expect right.size == left.size
  for stroke in left {
    mirrored = Vector { x: 1000.0 - stroke.to.x, y: stroke.to.y }
    expect right.any(it => it.radius == stroke.radius and it.from.distance_to(mirrored) < 0.01)
  }
}

test "the ball stays where it was when the whale's flipper goes" {
  tab = open_tab("/?animal=whale&ball=yes")
  expect_ball(tab, path_for(Shape { animal: :whale }), 46, -26, 804)
  (ball, frame) = (read_outlines(shown_path(tab))[5], tab.attribute(css("#mark svg"), "viewBox"))

  tab.type("Simplicity", "7")
  expect_ball(tab, path_for(Shape { animal: :whale }, removed: 7), 46, -26, 804)
  expect read_outlines(shown_path(tab))[1..] == [ball]
  expect tab.attribute(css("#mark svg"), "viewBox") == frame
}

test "the steps, the tiny mark and the buttons' pictures have no ball, and no notice about it" {
  (tab, plain) = (open_tab("/?animal=whale&ball=yes&simple=7"), open_tab("/?animal=whale&simple=7"))
  expect tab.texts(css(".ladder button")) == plain.texts(css(".ladder button"))
  expect tab.texts(css(".ladder button:last-child > *:not(svg)")) == ["− Flipper", "4.7%"]
  expect tab.texts(css(".keep button")).size == 7 and tab.texts(css(".left-out")).join("") == ""

  ball = shown_path(tab).strip_prefix(shown_path(plain)) else panic("the whale has changed")
  holders = ["#mark", "#construction", "#solid-mark", "#badge", "#sheet", "body"]
  expect holders.map(holder => tab.count(css("{holder} path[d*='{ball}']"))) == [1, 1, 1, 1, 2, 6]
  expect_tiny_everywhere(tab, tiny_path(plain))
}

test "keeping a feature doesn't move the ball, which is no step of Simplicity" {
  tab = open_tab(
    "/?animal=whale&a=20&b=20&c=-20&plump=10&radii=5&facing=right&keep=smile&simple=3&ball=yes"
  )
  var whale = Shape {
    animal: :whale,
    pose: [20, 20, -20],
    plumpness: 10,
    most_radii: 5,
    faces_right: true,
  }

  whale.kept = ["Smile"]
  expect_ball(tab, path_for(whale, removed: 3), 46, 1042, 872)
  expect simplicity_reading(tab) == "3 of 6 removed"

  tab.click(role(:button, "Flipper"))
  whale.kept = ["Flipper", "Smile"]
  expect_ball(tab, path_for(whale, removed: 3), 46, 1042, 872)
  expect tab.address().ends_with("&keep=flipper%2Csmile&ball=yes")
}

test "the switch is one step to undo, and another animal, a surprise and a reset leave it alone" {
  tab = open_tab("/?animal=whale")
  tab.click(role(:switch, "Ball"))
  tab.click("Undo")
  expect shown_path(tab) == path_for(Shape { animal: :whale }) and tab.is_disabled("Undo")
  expect not tab.is_checked(role(:switch, "Ball")) and not tab.address().contains("ball")
  for button in ["Redo", "Hare", "Surprise me", "Reset"] {
    tab.click(button)
    expect tab.is_checked(role(:switch, "Ball")) and tab.address().ends_with("&ball=yes")
  }

  expect_ball(tab, path_for(Shape { animal: :hare }), 46, -49, 799)
  tab.click(role(:switch, "Ball"))
  expect shown_path(tab) == path_for(Shape { animal: :hare }) and not tab.address().contains("ball")
}

test "only yes turns the ball on" {
  tab = open_tab("/?animal=fox&keep=eye&simple=3&ball{each("", "=", "=no", "=%FF", "=YES", "=1")}")
  expect shown_path(tab) == path_for(Shape { animal: :fox, kept: ["Eye"] }, removed: 3)
  expect not tab.is_checked(role(:switch, "Ball")) and not tab.address().contains("ball")
}

test "where the shared list lacks 46, the ball still keeps within the dial" {
  (address, radius) = each(
    ("/?animal=flamingo&radii=4", "52"),
    ("/?animal=fox&radii=4", "47"),
    ("/?animal=whale&radii=4&plump=20", "62"),
  )
  tab = open_tab(address)
  radii = radii_in(shown_path(tab))
  tab.click(role(:switch, "Ball"))
  expect radii.size == 4 and radii_in(shown_path(tab)) == radii and listed_ball(tab)[0] == radius
}

test "the compass draws the ball last" {
  tab = open_tab("/?animal=whale&simple=7&ball=yes")
  tab.set_frame_rate(10)
  tab.click("Watch it drawn")

  // Its 14 arcs take 5.32 seconds.
  wait(5200ms)
  expect tab.count(css(".tracing circle[cx^='-26.'][r='46']")) == 1
}
