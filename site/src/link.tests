import test_tabs { css, open_tab }
import ./page_helpers { path_for, shown_path, simplicity_reading, steps_shown }

with test_tabs

pub const whale_link =
  "/?animal=whale&a=3&b=-4&c=5&plump=-6&simple=2&radii=8&facing=right&ink=sea&club=R%26D%20%231"

test "a link opens its design, and Copy link gives the same link back" {
  tab = open_tab(whale_link)
  shape = Shape {
    animal: :whale,
    pose: [3, -4, 5],
    plumpness: -6,
    most_radii: 8,
    faces_right: true,
  }

  expect shown_path(tab) == path_for(shape, removed: 2)
  expect tab.attribute(css("#mark path"), "fill") == "#1e5c99"
  expect tab.value("Name") == "R&D #1"
  tab.click("Copy link")
  expect (tab.copied() else "").ends_with(whale_link) and tab.is_visible("The link is copied.")
}

test "README.md's example draws what it says" {
  tab = open_tab("/?animal=fox&a=10&simple=3&ink=rust&club=Elm%20Rovers&keep=eye&ball=yes")
  fox = Shape { animal: :fox, pose: [10, 0, 0], kept: ["Eye"] }
  expect shown_path(tab).starts_with(path_for(fox, removed: 3)) and tab.is_checked("Ball")
  expect tab.attribute(css("#mark path"), "fill") == "#c24e14" and tab.value("Name") == "Elm Rovers"
  expect tab.is_visible("50% gazing up")
    and steps_shown(tab)[..3] == ["Muzzle", "Flick", "Inner ear"]
  expect tab.is_visible("18 circles · 42 arcs · 6 radii · 8 marked points ◇")
  tab.click("Download the mark as SVG")
  expect tab.downloads().map(file => file.name) == ["fox-solid-mark.svg"]
}

test "a link that's copied straight after a change has that change" {
  tab = open_tab("/")
  tab.click("Hare")
  tab.click("Copy link")
  expect (tab.copied() else "").starts_with("http")
    and (tab.copied() else "").contains("animal=hare")
}

test "a link can't bring in a name that's longer than the field allows" {
  expect open_tab("/?club={"%C3%A9".repeat(50)}").value("Name") == "é".repeat(40)
}

test "a damaged link keeps what can be read" {
  tab = open_tab("/?animal=dodo&a=21&b=7&c=x&plump=99999999999999999999&simple=8&radii=3&ink=")
  expect shown_path(tab) == path_for(Shape { pose: [0, 7, 0] })
}

test "a link's features may be repeated, out of order or another animal's" {
  tab = open_tab(
    each(
      "/?animal=fox&keep=tail-tag,wing,eye,eye&simple=7",
      "/?animal=fox&keep=eye%2Ctail-tag&simple=6",
      "/?animal=fox&keep=%FF,eye,,tail-tag,nose,hoc&simple=5",
    )
  )
  expect simplicity_reading(tab) == "5 of 5 removed"
  expect steps_shown(tab) == ["Muzzle", "Flick", "Inner ear", "Hock", "Bib"]
  expect shown_path(tab) == path_for(Shape { animal: :fox, kept: ["Eye", "Tail tag"] }, removed: 5)
  tab.click("Copy link")
  expect (tab.copied() else "").ends_with(
    "/?animal=fox&a=0&b=0&c=0&plump=0&simple=5&radii=6&facing=left&ink=coral&club=&keep=eye%2Ctail-tag"
  )
}

test "each feature's name in the address is in lower case, with hyphens for spaces" {
  keep = "eye%2Cfar-inner-ear%2Chead%2Cinner-ear%2Cknee%2Cscut%2Cthigh"
  tab = open_tab("/?animal=hare&club=R%26D&keep={keep}")
  expect tab.address().ends_with("&club=R%26D&keep={keep}") and steps_shown(tab).is_empty()
}
