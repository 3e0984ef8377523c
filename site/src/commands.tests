import test_tabs { css, open_tab }
import ./page_helpers { path_for, shown_path }
import ./rules/shape { Shape }

with test_tabs

test "a surprise and a reset keep the animal and its color, and can be undone" {
  tab = open_tab("/")
  tab.click("Fox")
  tab.click("Rust")
  tab.click("Surprise me")
  expect shown_path(tab) != path_for(Shape { animal: :fox })
  tab.type("Radii", "9")
  tab.type("Simplicity", "3")
  before = shown_path(tab)
  tab.click("Reset")
  expect shown_path(tab) == path_for(Shape { animal: :fox })
  expect tab.attribute(css("#mark path"), "fill") == "#c24e14"
  tab.click("Undo")
  expect shown_path(tab) == before
}

const fox_link = "/?animal=fox&a=5&b=-6&c=7&plump=8&simple=3&radii=8&facing=right&ink=sea&club=Elm"

test "Reset puts all six sliders back, and leaves the facing and the name" {
  tab = open_tab(fox_link)
  tab.click("Reset")
  expect tab.is_checked("Face right") and tab.value("Name") == "Elm"
  expect tab.address()
    == "/?animal=fox&a=0&b=0&c=0&plump=0&simple=0&radii=6&facing=right&ink=sea&club=Elm"
}

test "Surprise me changes only the pose and the plumpness, as one step" {
  tab = open_tab(fox_link)
  tab.click("Surprise me")
  expect tab.address() != fox_link and tab.address().starts_with("/?animal=fox&")
  expect tab.address().ends_with("&simple=3&radii=8&facing=right&ink=sea&club=Elm")
  tab.click("Undo")
  expect tab.address() == fox_link and tab.is_disabled("Undo")
}
