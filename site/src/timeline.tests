// What counts as one step for Undo and Redo.
import test_tabs { BrowserTab, css, open_tab }
import ./page_helpers {
  add_to_name, open_phone, path_for, shown_path, track, track_x, track_y, use_slider,
}
import ./rules/shape { Shape }

with test_tabs

test "changes are undone and redone one at a time" {
  tab = open_tab("/")
  expect tab.is_disabled("Undo") and tab.is_disabled("Redo")
  tab.type("Neck", "9")
  tab.click("Hare")
  tab.click("Hare")
  tab.click("Undo")
  expect shown_path(tab) == path_for(Shape { pose: [9, 0, 0] })
  tab.click("Undo")
  expect tab.value("Neck") == "0" and tab.is_disabled("Undo")
  tab.click("Redo")
  expect tab.value("Neck") == "9" and not tab.is_disabled("Redo")
  tab.click("Plum")
  expect tab.is_disabled("Redo")
}

test "the mark follows a drag, and the whole drag is one step" {
  tab = open_tab("/")
  tab.point_at("Plumpness", 140, 10)
  tab.pointer_down()
  for x in [170.0, 200.0, 240.0] { tab.point_at("Plumpness", x, 10) }
  expect shown_path(tab) != path_for(Shape {})
  tab.pointer_up()
  tab.click("Undo")
  expect tab.value("Plumpness") == "0" and tab.is_disabled("Undo")
}

test "a press that changes nothing is no step, and leaves what there was to redo" {
  tab = open_tab("/")
  tab.click("Plum")
  tab.click("Undo")
  for button in ["Reset", "Coral", "Every circle"] {
    tab.click(button)
    expect tab.is_disabled("Undo")
  }

  tab.click("Redo")
  expect tab.attribute("Plum", "aria-pressed") == "true" and tab.address().contains("&ink=plum&")
}

test "undoing a slider's move leaves the name that was typed just before it" {
  set_time_limit(2m)
  (slider, from, to) = each(
    ("Neck", 0, 12),
    ("Head", 0, 12),
    ("Leg", 0, 12),
    ("Plumpness", 0, 12),
    ("Simplicity", 0, 4),
    ("Radii", 6, 8),
  )
  by_touch = each(false, true)
  tab = if by_touch { open_phone() } else { open_tab("/") }
  add_to_name(tab, "Ash FC")
  if by_touch {
    use_slider(tab, :finger, slider, [from, to])
  } else {
    use_slider(tab, :mouse, slider, [to])
  }

  tab.click("Undo")
  expect tab.value(track(slider)) == "{from}" and tab.value("Name") == "Ash FC"
  expect tab.has_text(css("#sheet"), "Ash FC")
  tab.click("Undo")
  expect tab.value("Name") == "" and tab.is_disabled("Undo")
  tab.click("Redo")
  expect tab.value(track(slider)) == "{from}" and tab.value("Name") == "Ash FC"
  tab.click("Redo")
  expect tab.value(track(slider)) == "{to}" and tab.is_disabled("Redo")
}

test "a drag that starts on the track after typing is one step" {
  tab = open_tab("/")
  add_to_name(tab, "Ash FC")
  use_slider(tab, :mouse, "Neck", [6, 16])
  expect tab.value("Neck") == "16"
  tab.click("Undo")
  expect tab.value("Neck") == "0" and tab.value("Name") == "Ash FC"
}

test "typing and sliding by turns are a step each" {
  tab = open_tab("/")
  add_to_name(tab, "Ash")
  use_slider(tab, :mouse, "Neck", [10])
  add_to_name(tab, " FC")
  use_slider(tab, :mouse, "Head", [-10])
  for expected in ["10 -10 Ash FC", "10 0 Ash FC", "10 0 Ash", "0 0 Ash"] {
    expect neck_head_and_name(tab) == expected
    tab.click("Undo")
  }

  expect neck_head_and_name(tab) == "0 0 " and tab.is_disabled("Undo")
}

test "two fingers that drag two sliders at once make a whole step each" {
  tab = open_phone()
  tab.finger_down("Neck", track_x(tab, "Neck", 0), track_y)
  tab.finger_down("Head", track_x(tab, "Head", 0), track_y, finger: 2)
  for position in [8, 16] {
    tab.finger_move("Neck", track_x(tab, "Neck", position), track_y)
    tab.finger_move("Head", track_x(tab, "Head", -position), track_y, finger: 2)
  }

  tab.finger_up()
  tab.finger_up(finger: 2)
  for expected in ["16 -16 ", "16 0 "] {
    expect neck_head_and_name(tab) == expected
    tab.click("Undo")
  }

  expect neck_head_and_name(tab) == "0 0 " and tab.is_disabled("Undo")
}

// A finger leaves the focus in the box, so the browser sees no change there, and reports none.
test "Enter or leaving the box ends a spell of typing, even if the name is back where it began" {
  tab = open_phone()
  add_to_name(tab, "A")
  use_slider(tab, :finger, "Neck", [10])
  tab.press("backspace")
  tab.press(each("enter", "shift+enter", "tab"))
  add_to_name(tab, "B")
  for expected in ["10 0 B", "10 0 ", "10 0 A", "0 0 A"] {
    expect neck_head_and_name(tab) == expected
    tab.click("Undo")
  }
}

fn neck_head_and_name(tab: BrowserTab) -> Text {
  "{tab.value("Neck")} {tab.value("Head")} {tab.value("Name")}"
}
