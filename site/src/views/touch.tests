// A finger on a slider may tap it, drag it, or scroll the page.
import test_tabs { BrowserTab }
import ../page_helpers {
  add_to_name, open_phone, path_for, scrolled, shown_path, track, track_x, track_y, use_slider,
}
import ../rules/shape { Shape }

with test_tabs

const bare_link =
  "/?animal=flamingo&a=0&b=0&c=0&plump=0&simple=0&radii=6&facing=left&ink=coral&club="

test "a swipe up from a slider's track or its thumb scrolls the page, and changes nothing" {
  set_time_limit(2m)
  tab = open_phone()
  for (slider, position, reading) in [
    ("Neck", 0, "natural"), ("Head", 0, "natural"), ("Leg", 0, "natural"),
    ("Plumpness", 0, "natural"), ("Simplicity", 0, "0 of 7 removed"), ("Radii", 6, "at most 6"),
  ] {
    for x in [nine_tenths(tab), track_x(tab, slider, position) + 6.0] {
      swipe_up(tab, slider, x)
      expect tab.value(slider) == "{position}"
        and tab.attribute(slider, "aria-valuetext") == reading
      expect tab.address() == bare_link and tab.is_disabled("Undo")
    }
  }
}

test "a swipe from a slider leaves what there was to redo" {
  tab = open_phone()
  tab.tap("Ball")
  tab.tap("Undo")
  swipe_up(tab, "Neck", nine_tenths(tab))
  tab.tap("Redo")
  expect tab.address() == "{bare_link}&ball=yes" and tab.value("Neck") == "0"
}

test "a swipe from a slider doesn't end a spell of typing" {
  tab = open_phone()
  add_to_name(tab, "Ash")
  swipe_up(tab, "Radii", nine_tenths(tab))
  add_to_name(tab, " FC")
  tab.tap("Undo")
  expect tab.address() == bare_link and tab.is_disabled("Undo")
}

test "a tap sets a slider and a sideways drag moves it, as a step each" {
  tab = open_phone()
  use_slider(tab, :finger, "Neck", [12])
  use_slider(tab, :finger, "Head", [0, 16])
  for expected in ["a=12&b=16&", "a=12&b=0&"] {
    expect tab.address().contains(expected)
    tab.tap("Undo")
  }

  expect tab.address() == bare_link and tab.is_disabled("Undo")
}

test "the mark waits for a finger to move, follows its drag, and goes back if that's taken away" {
  tab = open_phone()
  tab.finger_down("Neck", track_x(tab, "Neck", 4), track_y)
  expect shown_path(tab) == path_for(Shape {}) and tab.address() == bare_link
  tab.finger_move("Neck", track_x(tab, "Neck", 16), track_y)
  expect shown_path(tab) == path_for(Shape { pose: [16, 0, 0] })
  tab.cancel_touch()
  expect tab.value("Neck") == "0" and tab.address() == bare_link and tab.is_disabled("Undo")
  tab.press_in("Neck", "right")
  expect shown_path(tab) == path_for(Shape { pose: [1, 0, 0] })
}

test "a second finger that lands on a slider during a scroll changes nothing" {
  tab = open_phone()
  tab.finger_down("Leg", 20, track_y)
  tab.finger_move("Leg", 20, track_y - 60.0)
  tab.finger_down("Head", 300, track_y, finger: 2)
  tab.finger_move("Head", 200, track_y - 40.0, finger: 2)
  tab.finger_up()
  tab.finger_up(finger: 2)
  expect scrolled(tab) > 0.0 and tab.value("Head") == "0" and tab.value("Leg") == "0"
  expect tab.address() == bare_link and tab.is_disabled("Undo")
}

test "a finger that rests on Simplicity while a feature is kept can't set it past its new end" {
  tab = open_phone()
  tab.finger_down("Simplicity", track_x(tab, "Simplicity", 7), track_y)
  tab.press_in("Eye", "enter")
  tab.finger_up()
  expect tab.attribute("Simplicity", "aria-valuetext") == "6 of 6 removed"
}

fn nine_tenths(tab: BrowserTab) -> F64 { 0.9 * tab.bounding_box("Neck").width }

fn swipe_up(tab: BrowserTab, slider: Str, x: F64) {
  tab.finger_down(track(slider), x, track_y)
  before = scrolled(tab)
  tab.finger_move(track(slider), x, track_y - 150.0)
  tab.finger_up()
  expect scrolled(tab) > before + 100.0
}
