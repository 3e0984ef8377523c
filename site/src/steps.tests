// Helpers for the page tests.
import test_tabs { BrowserTab, css }
import ./drawings/paths { outlines_path }
import ./rules/emblem { Emblem, Shape }

pub fn shown_path(tab: BrowserTab) -> Text {
  tab.attribute(css("#mark path"), "d") else panic("there's no mark")
}

pub fn path_for(shape: Shape, removed: Int = 0) -> Text {
  outlines_path(Emblem.of(shape).simplified(removed).mark.outlines)
}

pub fn steps_shown(tab: BrowserTab) -> List<Text> {
  tab.texts(css(".ladder span")).filter_map(text => text.strip_prefix("− ").map(name => Text(name)))
}

pub fn simplicity_reading(tab: BrowserTab) -> Text {
  tab.attribute("Simplicity", "aria-valuetext") else panic("there's no reading")
}
