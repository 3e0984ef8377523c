import test_tabs { BrowserTab, css, open_blank_tab, open_tab, wait }
import ./animals/animal { Animal }
import ./page_helpers { path_for, set_fragment, shown_path, simplicity_reading, steps_shown }

with test_tabs

const whale_link =
  "/?animal=whale&a=3&b=-4&c=5&plump=-6&simple=2&radii=8&facing=right&ink=sea&club=R%26D%20%231"

test "a link opens its design, and Copy link gives the same link back" {
  tab = open_tab(whale_link)
  shape = Shape {
    animal: :whale,
    pose: [3, -4, 5],
    plumpness: -6,
    most_radii: 8,
    faces_right: true,
  }

  expect shown_path(tab) == path_for(shape, removed: 2)
  expect tab.attribute(css("#mark path"), "fill") == "#1e5c99"
  expect tab.value("Name") == "R&D #1"
  tab.click("Copy link")
  expect (tab.copied() else "").ends_with(whale_link) and tab.is_visible("The link is copied.")
}

test "a link that's copied straight after a change has that change" {
  tab = open_tab("/")
  tab.click("Hare")
  tab.click("Copy link")
  expect (tab.copied() else "").starts_with("http")
    and (tab.copied() else "").contains("animal=hare")
}

test "the design outlasts a reload" {
  tab = open_tab("/")
  tab.click("Fox")
  tab.type("Ears", "-11")
  tab.reload()
  expect shown_path(tab) == path_for(Shape { animal: :fox, pose: [0, -11, 0] })
}

test "a link can't bring in a name that's longer than the field allows" {
  expect open_tab("/?club={"%C3%A9".repeat(50)}").value("Name") == "é".repeat(40)
}

test "a damaged link keeps what can be read" {
  tab = open_tab("/?animal=dodo&a=21&b=7&c=x&plump=99999999999999999999&simple=8&radii=3&ink=")
  expect shown_path(tab) == path_for(Shape { pose: [0, 7, 0] })
}

test "a name that's typed and then erased doesn't linger in the address" {
  tab = open_tab("/")
  tab.type("Name", "Waders")
  expect tab.address().ends_with("club=Waders")
  tab.type("Name", "")
  expect tab.address().ends_with("club=")
}

test "a name that was typed without a pause outlasts a reload" {
  tab = open_tab("/")
  tab.focus("Name")
  for letter in "waders".chars {
    tab.press("{letter}")
    wait(200ms)
  }

  tab.reload()
  expect tab.value("Name") == "waders"
}

test "the address opens the very same design after each use of any control" {
  set_time_limit(3m)
  (tab, other) = (open_tab("/"), open_blank_tab(browser: "other"))
  fields = [
    ("Neck", "-20"), ("Head", "7"), ("Leg", "20"), ("Plumpness", "-3"), ("Simplicity", "7"),
    ("Radii", "4"), ("Name", "Troop #9 & co."),
  ]
  for (field, text) in fields {
    tab.type(field, text)
    expect_same_design(tab, other)
  }

  for button in [
    "Face right", "Ball", "Plum", "Hare", "Scut", "Eye", "Every circle", "Surprise me", "Reset",
    "Undo", "Redo",
  ] {
    tab.click(button)
    expect_same_design(tab, other)
  }
}

// Opens the tab's address in the other one, with no wait.
fn expect_same_design(tab: BrowserTab, other: BrowserTab) {
  other.visit(tab.address())
  expect design_shown(other) == design_shown(tab)
}

fn design_shown(tab: BrowserTab) -> (List<Text>, Text, Text?, Text) {
  (
    tab.texts(css(".reading")),
    tab.value("Name"),
    tab.attribute(css("#mark path"), "fill"),
    shown_path(tab),
  )
}

test "the bare address starts afresh, whatever was designed before" {
  tab = open_tab(whale_link)
  tab.click("Fox")
  tab.close()
  fresh = open_tab("/")
  expect shown_path(fresh) == path_for(Shape {}) and fresh.value("Name") == ""
}

test "a link's features may be repeated, out of order or another animal's" {
  tab = open_tab(
    each(
      "/?animal=fox&keep=tail-tag,wing,eye,eye&simple=7",
      "/?animal=fox&keep=eye%2Ctail-tag&simple=6",
      "/?animal=fox&keep=%FF,eye,,tail-tag,nose,hoc&simple=5",
    )
  )
  expect simplicity_reading(tab) == "5 of 5 removed"
  expect steps_shown(tab) == ["Muzzle", "Flick", "Inner ear", "Hock", "Bib"]
  expect shown_path(tab) == path_for(Shape { animal: :fox, kept: ["Eye", "Tail tag"] }, removed: 5)
  tab.click("Copy link")
  expect (tab.copied() else "").ends_with(
    "/?animal=fox&a=0&b=0&c=0&plump=0&simple=5&radii=6&facing=left&ink=coral&club=&keep=eye%2Ctail-tag"
  )
}

test "each feature's name in the address is in lower case, with hyphens for spaces" {
  keep = "eye%2Cfar-inner-ear%2Chead%2Cinner-ear%2Cknee%2Cscut%2Cthigh"
  tab = open_tab("/?animal=hare&club=R%26D&keep={keep}")
  expect tab.address().ends_with("&club=R%26D&keep={keep}") and steps_shown(tab).is_empty()
}

test "after Back or Forward, the page, the address and Copy link give the same design" {
  tab = open_tab("/?animal=fox")
  set_fragment(tab, "takeaway")
  expect tab.is_disabled("Undo")
  tab.click("Hare")
  tab.back()
  expect_animal(tab, :fox)
  tab.forward()
  expect_animal(tab, :hare)
}

test "going Back to another design is one step for Undo" {
  tab = open_tab("/?animal=fox")
  set_fragment(tab, "takeaway")
  tab.click("Hare")
  tab.back()
  for (button, animal) in [("Undo", Animal.hare), ("Undo", :fox), ("Redo", :hare), ("Redo", :fox)] {
    tab.click(button)
    expect_animal(tab, animal)
  }
}

fn expect_animal(tab: BrowserTab, animal: Animal) {
  expect shown_path(tab) == path_for(Shape { animal })
  expect tab.address().starts_with("/?animal={animal.name}&")
  tab.click("Copy link")
  expect (tab.copied() else "").ends_with(tab.address())
}

test "Back brings back every part of a design, even during typing, and leaves its address alone" {
  link = "{whale_link}&keep=eye&ball=yes"
  tab = open_tab(link)
  before = design_shown(tab)
  set_fragment(tab, "mark")
  set_fragment(tab, "takeaway")
  for button in ["Eye", "Ball", "Face right", "Plum", "Surprise me", "Reset", "Fox"] {
    tab.click(button)
  }

  tab.type("Name", "Ash FC")
  later = design_shown(tab)
  tab.back()
  expect design_shown(tab) == before and tab.address() == "{link}#mark"
  tab.click("Undo")
  expect design_shown(tab) == later
}

test "changing only the part after # is no step, whatever the club is called" {
  tab = open_tab("/")
  name: Str = each("Ash FC", " a+b  %20 #1 & ", "Éire 🦩", "é".repeat(40))
  tab.type("Name", name)
  tab.click("Hare")
  tab.click("Undo")
  for fragment in ["takeaway", "animal=whale&a=5"] {
    set_fragment(tab, fragment)
    expect tab.value("Name") == name and tab.address().ends_with("#{fragment}")
  }

  tab.back()
  tab.click("Redo")
  expect_animal(tab, :hare)
  tab.click("Undo")
  tab.click("Undo")
  expect tab.value("Name") == "" and tab.is_disabled("Undo")
}
