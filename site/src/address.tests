import test_tabs { BrowserTab, css, open_blank_tab, open_tab, wait }
import ./animals/animal { Animal }
import ./link { whale_link }
import ./page_helpers { path_for, set_fragment, shown_path }
import ./rules/shape { Shape }

with test_tabs

test "the design outlasts a reload" {
  tab = open_tab("/")
  tab.click("Fox")
  tab.type("Ears", "-11")
  tab.reload()
  expect shown_path(tab) == path_for(Shape { animal: :fox, pose: [0, -11, 0] })
}

test "a name that's typed and then erased doesn't linger in the address" {
  tab = open_tab("/")
  tab.type("Name", "Waders")
  expect tab.address().ends_with("club=Waders")
  tab.type("Name", "")
  expect tab.address().ends_with("club=")
}

test "a name that was typed without a pause outlasts a reload" {
  tab = open_tab("/")
  tab.focus("Name")
  for letter in "waders".chars {
    tab.press("{letter}")
    wait(200ms)
  }

  tab.reload()
  expect tab.value("Name") == "waders"
}

test "the address opens the very same design after each use of any control" {
  set_time_limit(3m)
  (tab, other) = (open_tab("/"), open_blank_tab(browser: "other"))
  fields = [
    ("Neck", "-20"), ("Head", "7"), ("Leg", "20"), ("Plumpness", "-3"), ("Simplicity", "7"),
    ("Radii", "4"), ("Name", "Troop #9 & co."),
  ]
  for (field, text) in fields {
    tab.type(field, text)
    expect_same_design(tab, other)
  }

  for button in [
    "Face right", "Ball", "Plum", "Hare", "Scut", "Eye", "Every circle", "Surprise me", "Reset",
    "Undo", "Redo",
  ] {
    tab.click(button)
    expect_same_design(tab, other)
  }
}

// Opens the tab's address in the other one, with no wait.
fn expect_same_design(tab: BrowserTab, other: BrowserTab) {
  other.visit(tab.address())
  expect design_shown(other) == design_shown(tab)
}

fn design_shown(tab: BrowserTab) -> (List<Text>, Text, Text?, Text) {
  (
    tab.texts(css(".reading")),
    tab.value("Name"),
    tab.attribute(css("#mark path"), "fill"),
    shown_path(tab),
  )
}

test "the bare address starts afresh, whatever was designed before" {
  tab = open_tab(whale_link)
  tab.click("Fox")
  tab.close()
  fresh = open_tab("/")
  expect shown_path(fresh) == path_for(Shape {}) and fresh.value("Name") == ""
}

test "after Back or Forward, the page, the address and Copy link give the same design" {
  tab = open_tab("/?animal=fox")
  set_fragment(tab, "takeaway")
  expect tab.is_disabled("Undo")
  tab.click("Hare")
  tab.back()
  expect_animal(tab, :fox)
  tab.forward()
  expect_animal(tab, :hare)
}

test "going Back to another design is one step for Undo" {
  tab = open_tab("/?animal=fox")
  set_fragment(tab, "takeaway")
  tab.click("Hare")
  tab.back()
  for (button, animal) in [("Undo", Animal.hare), ("Undo", :fox), ("Redo", :hare), ("Redo", :fox)] {
    tab.click(button)
    expect_animal(tab, animal)
  }
}

fn expect_animal(tab: BrowserTab, animal: Animal) {
  expect shown_path(tab) == path_for(Shape { animal })
  expect tab.address().starts_with("/?animal={animal.name}&")
  tab.click("Copy link")
  expect (tab.copied() else "").ends_with(tab.address())
}

test "Back brings back every part of a design, even during typing, and leaves its address alone" {
  link = "{whale_link}&keep=eye&ball=yes"
  tab = open_tab(link)
  before = design_shown(tab)
  set_fragment(tab, "mark")
  set_fragment(tab, "takeaway")
  for button in ["Eye", "Ball", "Face right", "Plum", "Surprise me", "Reset", "Fox"] {
    tab.click(button)
  }

  tab.type("Name", "Ash FC")
  later = design_shown(tab)
  tab.back()
  expect design_shown(tab) == before and tab.address() == "{link}#mark"
  tab.click("Undo")
  expect design_shown(tab) == later
}

test "changing only the part after # is no step, whatever the club is called" {
  tab = open_tab("/")
  name: Str = each("Ash FC", " a+b  %20 #1 & ", "Éire 🦩", "é".repeat(40))
  tab.type("Name", name)
  tab.click("Hare")
  tab.click("Undo")
  for fragment in ["takeaway", "animal=whale&a=5"] {
    set_fragment(tab, fragment)
    expect tab.value("Name") == name and tab.address().ends_with("#{fragment}")
  }

  tab.back()
  tab.click("Redo")
  expect_animal(tab, :hare)
  tab.click("Undo")
  tab.click("Undo")
  expect tab.value("Name") == "" and tab.is_disabled("Undo")
}
