import test_tabs { BrowserTab, css, open_tab }
import ../animals/animal { Animal }
import ../link { link_to }
import ../page_helpers { shown_path }
import ../rules/shape { Shape }

with test_tabs

test "the sheet has the club's name, or one to be going on with" {
  tab = open_tab("/?animal=hare")
  tab.type("Name", "  Fell Runners ")
  expect tab.texts(css(".sheet .title")) == ["Fell Runners"]
  tab.type("Name", "West Marlow Harriers and Walkers")
  expect tab.texts(css(".sheet .title")) == ["West Marlow Harriers", "and Walkers"]
  tab.type("Name", "  ")
  expect tab.texts(css(".sheet .title")) == ["The Hare Club"]
}

test "a name of more than 26 characters is broken in two, if it has a space" {
  tab = open_tab("/")
  tab.type("Name", "Ashby and District Runners")
  expect tab.texts(css(".sheet .title")) == ["Ashby and District Runners"]
  tab.type("Name", "Ashby and District Harriers")
  expect tab.texts(css(".sheet .title")) == ["Ashby and", "District Harriers"]
  tab.type("Name", "AshbyAndDistrictHarriersClub")
  expect tab.texts(css(".sheet .title")) == ["AshbyAndDistrictHarriersClub"]
}

test "the sheet describes the mark as it's been simplified" {
  tab = open_tab("/?animal=whale&simple=7")

  // Three points and five circles are left, with a bridge after each.
  expect tab.texts(css(".sheet .summary")) == ["A whale in 13 arcs of 5 radii"]
  expect tab.texts(css(".center text:nth-of-type(2)"))
    == ["Flank", "Head", "Saddle", "Stock", "Wrist"]
  expect tab.attribute(css(".sheet svg[width='190'] .specimen"), "d") == shown_path(tab)
  expect tab.texts(css(".setting text:first-of-type")) == tab.texts(css(".radii b"))
  expect tab.texts(css(".setting text:last-of-type")) == tab.texts(css(".radii small"))
}

test "the list of centers says where the circles are drawn" {
  // The whale's eye is written at (300, 510), which is (700, 510) once it's turned round.
  tab = open_tab("/?animal=whale&facing=right")
  expect tab.texts(css(".center:last-of-type text")) == ["12", "Eye", "700, 510"]
  expect tab.count(css(".sheet circle[cx='700'][cy='510'][r='12']")) == 1
}

test "the sheet lists what's kept, if anything" {
  tab = open_tab("/?animal=fox&keep=tail-tag,wing,eye,eye&simple=7")
  expect tab.is_visible("KEPT") and tab.texts(css(".sheet .kept")) == ["Eye", "Tail tag"]
  expect tab.attribute(css(".sheet svg[width='190'] .specimen"), "d") == shown_path(tab)
  tab.click("Whale")
  expect tab.texts(css(".sheet .kept")) == ["Eye"]
  tab.click("Eye")
  expect not tab.is_visible("KEPT")
}

test "with everything kept, the sheet's list stays in its column, clear of the marks" {
  set_time_limit(2m)
  animal = each(Animal.all)
  tab = open_tab("/{link_to(Design { shape: Shape { animal, kept: animal.features() } })}")
  column = tab.bounding_boxes(css(".sheet path[d^='M0 0H']"))[0]
  marks = tab.bounding_boxes(css(".sheet .specimen"))
  lines = tab.bounding_boxes(css(".sheet :is(.kept, .left-out)"))
  expect lines.size == if animal == :whale { 9 } else { 7 }
  for line in lines {
    expect line.x + line.width <= column.x + column.width and not marks.any(it => it.overlaps(line))
  }
}

expect grid_lines(-150.0, 470.0) == [-100, 0, 100, 200]

// Whether every line of the title stays between the ends of the rules under it.
fn title_fits(tab: BrowserTab) -> Bool {
  column = tab.bounding_boxes(css(".sheet path[d^='M0 0H']"))[0]
  tab.bounding_boxes(css(".sheet .title"))
    .all(line => line.x + line.width <= column.x + column.width + 1.0)
}

test "a name with emoji stays on the sheet" {
  expect title_fits(open_tab("/?club=Go{"%F0%9F%A6%A9".repeat(10)}"))
}

test "a name of wide characters stays on the sheet, whatever their kind and number" {
  set_time_limit(3m)
  tab = open_tab("/")
  for letter in "WQmb0@ŒШΩ…Ⅷ⌨☏⚽⟵⭐𝓜𝖂🀰🐳🦊🩰".chars {
    for name in ["{letter}".repeat(12), "A {"{letter}".repeat(18)}"] {
      tab.type("Name", "")
      tab.paste("Name", name)
      expect (tab.value("Name"), title_fits(tab)) == (name, true)
    }
  }
}
