import test_tabs { css, open_tab, role, wait }
import ./drawings/reading { radii_in, read_outlines }
import ./page_helpers { path_for, shown_path }
import ./rules/shape { Shape }

with test_tabs

test "the page opens on a flamingo, with a wing and an eye cut out of it" {
  tab = open_tab("/")
  expect shown_path(tab) == path_for(Shape {})
  expect read_outlines(shown_path(tab)).size == 3
}

test "each slider moves its own part, and says where it is" {
  tab = open_tab("/")
  tab.type("Neck", "20")
  tab.type("Head", "-5")
  tab.type("Leg", "8")
  tab.type("Plumpness", "-12")
  tab.type("Simplicity", "2")
  tab.type("Radii", "5")
  expect shown_path(tab)
    == path_for(Shape { pose: [20, -5, 8], plumpness: -12, most_radii: 5 }, removed: 2)
  expect tab.texts(css(".reading"))
    == ["100% reaching", "25% bowed", "40% tucked", "60% lean", "2 of 7 removed", "at most 5"]
}

test "each animal has its own words for its pose" {
  (animal, readings) = each(
    ("fox", "50% sniffing, 5% pricked, 100% curled in"),
    ("whale", "50% diving, 5% raised, 100% spread"),
    ("hare", "50% landing, 5% pricked, 100% gathered"),
  )
  tab = open_tab("/?animal={animal}&a=-10&b=1&c=-20")
  expect tab.texts(css(".reading"))[..3].join(", ") == readings
}

test "the mark has no more radii than the dial allows" {
  tab = open_tab("/")
  for limit in 4..=9 {
    tab.type("Radii", "{limit}")
    expect limit - 1 <= radii_in(shown_path(tab)).size <= limit
  }
}

test "choosing another animal renames the sliders, and keeps their settings" {
  tab = open_tab("/")
  tab.type("Leg", "10")
  tab.click("Fox")
  expect tab.texts(css(".animals [aria-pressed=true]")) == ["Fox"]
  expect tab.value("Tail") == "10"
  expect tab.texts(css(".slider span:first-child"))[..3] == ["Head", "Ears", "Tail"]
  expect shown_path(tab) == path_for(Shape { animal: :fox, pose: [0, 0, 10] })
}

test "the mark can be turned round, and given a color" {
  tab = open_tab("/")
  tab.click("Face right")
  tab.click("Pine")
  expect shown_path(tab) == path_for(Shape { faces_right: true })
  expect tab.attribute(css("#mark path"), "fill") == "#22705a"
}

test "the page fits a phone, a tablet and a small laptop" {
  tab = open_tab("/?radii=9")
  for width in [340, 390, 768, 900] {
    tab.resize(width, 800)
    expect not tab.overflows_horizontally(css("html"))
    expect not tab.overflows_horizontally(css(".radii"))
    expect tab.bounding_box(css("#mark")).width > 150.0
  }
}

test "clicking and typing at random never stops the page" {
  set_time_limit(3m)
  open_tab("/").run_random_steps(60)
}

test "on an upright screen, going back to a slider doesn't leave it under the mark" {
  tab = open_tab("/")
  tab.resize(800, 1000)
  tab.focus("Download the sheet as SVG")
  while not tab.is_focused("Plumpness") { tab.press("shift+tab") }
  expect not tab.bounding_box("Plumpness").overlaps(tab.bounding_box(css(".stage")))
}

test "the keyboard can find out a color's name" {
  tab = open_tab("/")
  tab.press_in("Name", "tab")
  wait(1s)
  expect tab.is_focused(role(:button, "Coral")) and tab.texts(role(:tooltip)) == ["Coral"]
}

test "nothing is said only in a title attribute, which just a mouse can show" {
  expect open_tab("/").count(css("body [title]")) == 0
}
