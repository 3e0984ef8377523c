import test_tabs { css, open_tab }
import ../drawings/reading { read_outlines }
import ../page_helpers { shown_path, simplicity_reading, steps_shown }
import ../rules/emblem { Emblem }
import ../rules/pixels { differing_pixels }
import ../rules/shape { Shape }

with test_tabs

test "the ladder names each removal, and its share of the full silhouette" {
  tab = open_tab("/")
  tab.click("Whale")
  expect tab.texts(css(".ladder span")) == [
    "Every circle", "− Eye", "− Right lobe", "− Left lobe", "− Smile", "− Front drop",
    "− Back drop", "− Flipper",
  ]

  whale = Emblem.of(Shape { animal: :whale })
  whole = differing_pixels(whale.full.mark.outlines, [])
  shares = tab.texts(css(".ladder small")).filter_map(text => text.cut('%').0.to_float())
  for i in 0..7 {
    changed =
      differing_pixels(whale.simplified(i).mark.outlines, whale.simplified(i + 1).mark.outlines)
    expect shares[i].is_near(100.0 * F64(changed) / F64(whole), 0.06)
  }
}

test "pressing a step makes it the mark, and moves the slider" {
  tab = open_tab("/")
  tab.click(css(".ladder span", text: "− Eye"))
  expect tab.value("Simplicity") == "1"
  expect read_outlines(shown_path(tab)).size == 2
  expect tab.attribute(css(".ladder [aria-pressed=true] .silhouette"), "d") == shown_path(tab)
}

test "a step colors the difference between its mark and the one just before" {
  tab = open_tab("/?simple=4")
  before = shown_path(tab)
  tab.type("Simplicity", "5")
  expect tab.attribute(css(".ladder [aria-pressed=true] .changed"), "d") == before + shown_path(tab)
}

test "the steps are measured with the kept features in place" {
  tab = open_tab("/?animal=flamingo&plump=-20")
  (full, radii) = (shown_path(tab), tab.texts(css(".radii b")))
  expect steps_shown(tab)[3..5] == ["Tail feather", "Chin"]
  expect tab.texts(css(".ladder small"))[4] == "1.8%"

  tab.visit("/?animal=flamingo&plump=-20&keep=cheek,eye")
  expect steps_shown(tab) == ["Hind toe", "Chin", "Tail feather", "Wing", "Raised knee"]
  expect tab.texts(css(".ladder small"))[1] == "0.5%"
  expect shown_path(tab) == full and tab.texts(css(".radii b")) == radii
}

test "with every feature kept, there's only the full mark, and Simplicity is disabled" {
  tab = open_tab("/?keep=cheek,chin,eye,hind-toe,raised-knee,tail-feather,wing&simple=3")
  expect tab.texts(css(".ladder span")) == ["Every circle"]
  expect tab.is_disabled("Simplicity") and simplicity_reading(tab) == "all kept"
  tab.click("Fox")
  expect not tab.is_disabled("Simplicity") and simplicity_reading(tab) == "0 of 6 removed"
}
