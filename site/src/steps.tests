// Helpers for the page tests.
import test_tabs { BrowserTab, css }
import ./drawings/paths { outlines_path }
import ./rules/emblem { Emblem, Shape }

pub fn shown_path(tab: BrowserTab) -> Text {
  tab.attribute(css("#mark path"), "d") else panic("there's no mark")
}

pub fn path_for(shape: Shape, removed: Int = 0) -> Text {
  outlines_path(Emblem.of(shape).simplified(removed).mark.outlines)
}
