import test_tabs { BrowserTab, css, open_tab, role }
import ../drawings/reading { read_outlines }
import ../page_helpers {
  open_phone, path_for, shown_path, simplicity_reading, steps_shown, tiny_path,
}

with test_tabs

fn kept(tab: BrowserTab) -> List<Text> { tab.texts(css(".keep [aria-pressed=true]")) }

test "each animal has a toggle for each feature, in alphabetical order, and all start off" {
  (animal, names) = each(
    ("flamingo", "Cheek, Chin, Eye, Hind toe, Raised knee, Tail feather, Wing"),
    ("fox", "Bib, Eye, Flick, Hock, Inner ear, Muzzle, Tail tag"),
    ("whale", "Back drop, Eye, Flipper, Front drop, Left lobe, Right lobe, Smile"),
    ("hare", "Eye, Far inner ear, Head, Inner ear, Knee, Scut, Thigh"),
  )
  tab = open_tab("/?animal={animal}")
  expect tab.texts(role(:group, "Keep")).size == 1
  expect tab.texts(css(".keep [aria-pressed=false]")).join(", ") == names
}

test "a flamingo that keeps its eye has six steps, and one hole at the end of them" {
  tab = open_tab("/?animal=flamingo")
  pictures = tab.attribute(css(".animals button:first-child path"), "d")
  tab.click("Eye")
  expect kept(tab) == ["Eye"] and tab.address().ends_with("&keep=eye")
  expect steps_shown(tab) == ["Hind toe", "Cheek", "Chin", "Tail feather", "Wing", "Raised knee"]

  tab.type("Simplicity", "6")
  expect simplicity_reading(tab) == "6 of 6 removed"
  eye = read_outlines(path_for(Shape {}))[2]
  badge = tab.attribute(css("#badge path[fill-rule]"), "d") else panic("there's no badge")
  for path in [shown_path(tab), badge, tiny_path(tab)] { expect read_outlines(path)[1..] == [eye] }

  expect tab.count(css("#construction path[d='{shown_path(tab)}']")) == 1
  expect tab.attribute(css(".animals button:first-child path"), "d") == pictures
}

test "a toggle and the move of Simplicity that it causes are one step to undo" {
  tab = open_tab("/?animal=hare&simple=7")

  // Only a real browser holds a slider's value within its old range, and measuring brings one in.
  expect tab.bounding_box("Simplicity").width > 0.0
  tab.click("Scut")
  expect simplicity_reading(tab) == "6 of 6 removed" and tab.value("Simplicity") == "6"
  tab.click("Undo")
  expect simplicity_reading(tab) == "7 of 7 removed" and tab.value("Simplicity") == "7"
  expect kept(tab).is_empty() and not tab.address().contains("keep") and tab.is_disabled("Undo")
  tab.click("Redo")
  expect kept(tab) == ["Scut"]
  tab.click("Scut")
  expect simplicity_reading(tab) == "6 of 7 removed" and tab.value("Simplicity") == "6"
}

test "a toggle leaves Simplicity alone if there are steps enough, and works by keyboard" {
  tab = open_tab("/?animal=fox&simple=3&keep=tail-tag")
  tab.press_in("Simplicity", "tab")
  tab.press("space")
  expect kept(tab) == ["Bib", "Tail tag"] and simplicity_reading(tab) == "3 of 5 removed"
  expect tab.is_focused("Bib") and tab.address().ends_with("&keep=bib%2Ctail-tag")
}

test "another animal keeps the features that it has too, and a surprise or a reset keeps them all" {
  tab = open_tab("/?animal=hare&keep=eye,inner-ear,scut{each("", ",wing")}")
  expect kept(tab) == ["Eye", "Inner ear", "Scut"]
  tab.click("Fox")
  expect kept(tab) == ["Eye", "Inner ear"] and tab.address().ends_with("&keep=eye%2Cinner-ear")
  for button in ["Whale", "Surprise me", "Reset", "Hare"] {
    tab.click(button)
    expect kept(tab) == ["Eye"] and tab.address().ends_with("&keep=eye")
    expect simplicity_reading(tab) == "0 of 6 removed"
  }
}

test "a toggle's picture rings its feature, and colors what removing it would change" {
  tab = open_tab("/?animal=whale&a=20&simple=7&facing=right")

  // The whale's eye is written at (300, 510), which is (700, 510) once it's turned round.
  expect tab.count(css(".keep button:nth-of-type(2) circle[cx='700'][cy='510']")) == 1
  at_rest = Shape { animal: :whale, faces_right: true }
  expect tab.attribute(css(".keep button:nth-of-type(2) .changed"), "d")
    == path_for(at_rest) + path_for(at_rest, removed: 1)
}

test "the pointer or the focus on a toggle rings its feature on the mark, even if it's been removed" {
  ring = css(".spotlight circle:not(.halo)")
  tab = open_tab("/?animal=whale&simple=7&facing=right")
  expect tab.count(ring) == 0
  tab.hover("Eye")
  expect (tab.attribute(ring, "cx"), tab.attribute(ring, "cy")) == (some("700"), some("510"))
  tab.hover("Radii")
  expect tab.count(ring) == 0
  tab.focus("Smile")
  expect tab.count(ring) == 1 and tab.attribute(ring, "cx") != "700" and kept(tab).is_empty()
  tab.press("tab")
  expect tab.count(ring) == 0

  // The pointer can be left on a toggle that the next animal lacks.
  tab.hover("Smile")
  tab.press_in("Fox", "enter")
  expect tab.count(css(".spotlight circle[cx='0']")) == 0
}

test "on a phone, a tap rings the feature where the mark has it" {
  tab = open_phone("/?animal=hare&a=15", height: 700)
  tab.tap("Scut")
  expect kept(tab) == ["Scut"]
  expect tab.bounding_box(css(".spotlight")) == tab.bounding_box(css("#mark svg"))
  expect tab.attribute(css(".spotlight"), "viewBox") == tab.attribute(css("#mark svg"), "viewBox")
}

test "wherever the tiny whale is shown, a notice names the kept drops that it leaves out" {
  tab = open_tab("/?animal=whale&keep=back-drop,front-drop,smile&simple=4")
  expect steps_shown(tab) == ["Eye", "Right lobe", "Left lobe", "Flipper"]
  details = read_outlines(path_for(Shape { animal: :whale }))[1..4]
  expect read_outlines(shown_path(tab))[1..] == details
  expect read_outlines(tiny_path(tab))[1..] == details[..1]

  expect notices(tab) == List.filled(3, Text("The tiny mark leaves out Back drop and Front drop."))
  tab.click("Back drop")
  expect notices(tab) == List.filled(3, Text("The tiny mark leaves out Front drop."))
  tab.click("Front drop")
  expect notices(tab) == ["", "", ""]
}

fn notices(tab: BrowserTab) -> List<Text> {
  [".stage", ".offers", "#sheet"].map(place => tab.texts(css("{place} .left-out")).join(" "))
}

test "every picture of the tiny mark leaves its holes open" {
  tab = open_tab("/?keep=eye")
  tiny = "path[d='{tiny_path(tab)}']"
  expect tab.count(css(tiny)) == 9 and tab.count(css("{tiny}[fill-rule=evenodd]")) == 9
}

test "the notice shows on a phone, clear of the whale, and moves nothing" {
  set_time_limit(2m)
  tab = open_tab("/?animal=whale&a={each(-20, 20)}&b=20&c=-20&plump=20&keep=back-drop")
  for width in [340, 390, 900] {
    tab.resize(width, 800)
    stage = tab.bounding_box(css(".stage"))
    tab.click("Front drop")
    notice = tab.bounding_box(css(".stage .left-out"))
    expect notice.height > 0.0 and not notice.overlaps(tab.bounding_box(css("#mark path")))
    expect tab.bounding_box(css(".stage")).height == stage.height
    tab.click("Front drop")
  }
}

test "the mark stays in view while the keyboard goes through the toggles, on any screen" {
  set_time_limit(3m)
  (width, height) = each(
    (1280, 800),
    (1366, 625),
    (1000, 560),
    (932, 430),
    (844, 390),
    (640, 360),
    (800, 1000),
    (360, 640),
  )
  tab = open_tab("/?animal=fox")
  tab.resize(width, height)
  tab.focus("Fox")
  while not tab.is_focused("Simplicity") { tab.press("tab") }
  for feature in ["Bib", "Eye", "Flick", "Hock", "Inner ear", "Muzzle", "Tail tag"] {
    tab.press("tab")
    expect tab.is_focused(feature)
    (mark, toggle) = (tab.bounding_box(css("#mark path")), tab.bounding_box(feature))
    for box in [mark, toggle] {
      expect box.y >= 0.0 and box.y + box.height <= F64(height) + 1.0
    }

    expect not toggle.overlaps(tab.bounding_box(css(".stage")))
  }

  expect not tab.overflows_horizontally(css("html"))
    and not tab.overflows_horizontally(css("aside"))
}

test "on a laptop, the last controls can be reached beside the mark" {
  tab = open_tab("/")
  tab.resize(1280, 720)
  tab.scroll_by(css(".stage"), 0, 80)
  tab.scroll_by(css("aside"), 0, 200)
  (mark, last) = (tab.bounding_box(css("#mark path")), tab.bounding_box("Black"))
  expect mark.y >= 0.0 and last.y + last.height <= 720.0
}
