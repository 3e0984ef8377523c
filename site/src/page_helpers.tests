// Helpers for the page tests.
import test_tabs { BrowserTab, css, open_blank_tab }
import ./drawings/paths { outlines_path }
import ./rules/emblem { Emblem }
import ./rules/shape { Shape }

pub fn shown_path(tab: BrowserTab) -> Text {
  tab.attribute(css("#mark path"), "d") else panic("there's no mark")
}

// The tiny mark that's offered for saving, which has to be the one beside the mark too.
pub fn tiny_path(tab: BrowserTab) -> Text {
  path = tab.attribute(css("#tiny-mark [role=img] path"), "d") else panic("there's no tiny mark")
  expect tab.attribute(css("[aria-label='The tiny mark at 16 pixels'] path"), "d") == path
  path
}

// The stage has the tiny mark at four sizes, its offer at two and the sheet at three.
pub fn expect_tiny_everywhere(tab: BrowserTab, path: Str) {
  places = [".sizes", "#tiny-mark", "#sheet"]
  expect places.map(place => tab.count(css("{place} path[d='{path}']"))) == [4, 2, 3]
}

pub fn path_for(shape: Shape, removed: Int = 0) -> Text {
  outlines_path(Emblem.of(shape).simplified(removed).mark.outlines)
}

pub fn steps_shown(tab: BrowserTab) -> List<Text> {
  tab.texts(css(".ladder span")).filter_map(text => text.strip_prefix("− ").map(name => Text(name)))
}

pub fn simplicity_reading(tab: BrowserTab) -> Text {
  tab.attribute("Simplicity", "aria-valuetext") else panic("there's no reading")
}

pub fn open_phone(address: Str = "/", height: Int = 844) -> BrowserTab {
  tab = open_blank_tab()
  tab.add_touch_screen()
  tab.resize(390, height)
  tab.visit(address)
  tab
}

// Adds to the name a key at a time, and leaves the focus in the box.
pub fn add_to_name(tab: BrowserTab, text: Str) {
  tab.press_in("Name", "end")
  for letter in text.chars {
    tab.press(if letter == ' ' { "space" } else { "{letter}" })
  }
}

const thumb_width = 16.0

// How far a track's middle is below its top.
pub const track_y = 12.0

// A Keep toggle can have the same name as a slider.
pub fn track(slider: Str) -> Text { css("input[aria-label='{slider}']") }

// How far along a slider its thumb is, at this position.
pub fn track_x(tab: BrowserTab, slider: Str, position: Int) -> F64 {
  low = tab.attribute(track(slider), "min")?.to_int() else panic("there's no min")
  high = tab.attribute(track(slider), "max")?.to_int() else panic("there's no max")
  share = F64(position - low) / F64(high - low)
  thumb_width / 2.0 + share * (tab.bounding_box(track(slider)).width - thumb_width)
}

pub type Pointer = mouse | finger

// Presses a slider at the first position, drags through any others, and lets go.
pub fn use_slider(tab: BrowserTab, pointer: Pointer, slider: Str, positions: [Int]) {
  for i, position in positions {
    x = track_x(tab, slider, position)
    match pointer {
      :mouse => {
        tab.point_at(track(slider), x, track_y)
        if i == 0 { tab.pointer_down() }
      }
      :finger if i == 0 => tab.finger_down(track(slider), x, track_y)
      :finger => tab.finger_move(track(slider), x, track_y)
    }
  }

  if pointer == :mouse { tab.pointer_up() } else { tab.finger_up() }
}

pub fn scrolled(tab: BrowserTab) -> F64 { -tab.bounding_box(css("html")).y }

// Changes just the part of the address after the #, as a person can by hand. The page stays open.
pub fn set_fragment(tab: BrowserTab, fragment: Str) {
  address = tab.address()
  tab.visit("{address.cut('#').0}#{fragment}")
}
