import test_tabs { BrowserTab, css, open_blank_tab, open_tab, wait }
import ./steps { path_for, shown_path }

with test_tabs

const whale_link =
  "/?animal=whale&a=3&b=-4&c=5&plump=-6&simple=2&radii=8&facing=right&ink=sea&club=R%26D%20%231"

test "a link opens its design, and Copy link gives the same link back" {
  tab = open_tab(whale_link)
  shape = Shape {
    animal: :whale,
    pose: [3, -4, 5],
    plumpness: -6,
    most_radii: 8,
    faces_right: true,
  }

  expect shown_path(tab) == path_for(shape, removed: 2)
  expect tab.attribute(css("#mark path"), "fill") == "#1e5c99"
  expect tab.value("Name") == "R&D #1"
  tab.click("Copy link")
  expect (tab.copied() else "").ends_with(whale_link) and tab.is_visible("The link is copied.")
}

test "a link that's copied straight after a change has that change" {
  tab = open_tab("/")
  tab.click("Hare")
  tab.click("Copy link")
  expect (tab.copied() else "").starts_with("http")
    and (tab.copied() else "").contains("animal=hare")
}

test "the design outlasts a reload" {
  tab = open_tab("/")
  tab.click("Fox")
  tab.type("Ears", "-11")
  wait(1s)
  tab.reload()
  expect shown_path(tab) == path_for(Shape { animal: :fox, pose: [0, -11, 0] })
}

test "a link can't bring in a name that's longer than the field allows" {
  expect open_tab("/?club={"%C3%A9".repeat(50)}").value("Name") == "é".repeat(40)
}

test "a damaged link keeps what can be read" {
  tab = open_tab("/?animal=dodo&a=21&b=7&c=x&plump=99999999999999999999&simple=8&radii=3&ink=")
  expect shown_path(tab) == path_for(Shape { pose: [0, 7, 0] })
}

test "a name that's typed and then erased doesn't linger in the address" {
  tab = open_tab("/")
  tab.type("Name", "Waders")
  wait(1s)
  expect tab.address().ends_with("club=Waders")
  tab.type("Name", "")
  wait(1s)
  expect tab.address().ends_with("club=")
}

test "a name that was typed without a pause outlasts a reload" {
  tab = open_tab("/")
  tab.focus("Name")
  for letter in "waders".chars {
    tab.press("{letter}")
    wait(200ms)
  }

  tab.reload()
  expect tab.value("Name") == "waders"
}

type Move =
  | choose(Animal)
  | pose(Setting)
  | plump(Setting)
  | simplify(Simplicity)
  | limit(RadiusLimit)
  | color(Ink)
  | name(u8)
  | turn
  | surprise
  | reset
  | undo
  | redo

fn make(tab: BrowserTab, move: Move) {
  match move {
    :choose(animal) => tab.click(animal.label)
    :pose(setting) => tab.type(tab.texts(css(".slider span"))[0], "{setting}")
    :plump(setting) => tab.type("Plumpness", "{setting}")
    :simplify(removed) => tab.type("Simplicity", "{removed}")
    :limit(most) => tab.type("Radii", "{most}")
    :color(ink) => tab.click(ink.label)
    :name(number) => tab.type("Name", "Troop #{number}")
    :turn => tab.click("Face right")
    :surprise => tab.click("Surprise me")
    :reset => tab.click("Reset")
    :undo => if tab.is_enabled("Undo") { tab.click("Undo") }
    :redo => if tab.is_enabled("Redo") { tab.click("Redo") }
  }
}

test "the address opens the very same design at every moment" (moves: [Move; 4]) {
  set_time_limit(3m)
  (tab, other) = (open_tab("/"), open_blank_tab(browser: "other"))
  for move in moves {
    make(tab, move)
    other.visit(tab.address())
    expect design_shown(other) == design_shown(tab)
  }
}

fn design_shown(tab: BrowserTab) -> (List<Text>, Text, Text?, Text) {
  (
    tab.texts(css(".reading")),
    tab.value("Name"),
    tab.attribute(css("#mark path"), "fill"),
    shown_path(tab),
  )
}
