import test_tabs { css, open_tab, becomes_true }
import ./steps { shown_path }

with test_tabs

test "the mark's file is the mark on the page" {
  tab = open_tab("/?animal=hare&a=8&simple=3&ink=plum")
  tab.click("Download the mark as SVG")
  [file] = tab.downloads() else panic("expected one file")
  expect file.name == "hare-solid-mark.svg"
  expect file.text().starts_with("<svg ")
  for part in [
    `xmlns="http://www.w3.org/2000/svg"`,
    `fill="#75387f"`,
    `fill-rule="evenodd"`,
    shown_path(tab),
  ] {
    expect file.text().split_text(part).list().size == 2
  }
}

test "the tiny mark's file is the tiny mark" {
  tab = open_tab("/")
  tab.click("Download the tiny mark as SVG")
  tiny =
    tab.attribute(css("[aria-label='The tiny mark at 16 pixels'] path"), "d") else panic("no path")
  expect tab.downloads()[0].name == "flamingo-tiny-mark.svg"
  expect tab.downloads()[0].text().contains(tiny)
}

test "the sheet's file escapes the club's name, and has no control characters" {
  tab = open_tab("/?club=%3CRod%3E%0B%26%20Reel")
  tab.click("Download the sheet as SVG")
  text = tab.downloads()[0].text()
  expect text.contains("&lt;Rod&gt; &amp; Reel")
    and text.contains("A flamingo in 51 arcs of 6 radii")
}

test "each mark is saved as a square PNG of its own size" {
  tab = open_tab("/?animal=fox")
  tab.click("Download the mark as PNG")
  tab.click("Download the tiny mark as PNG")
  expect becomes_true(20s, () => tab.downloads().size == 2)
  files = tab.downloads()
  expect files.map(file => file.name) == ["fox-solid-mark.png", "fox-tiny-mark.png"]
  for i, side in [2048, 64] {
    expect files[i].body[1..4] == "PNG".bytes
    expect files[i].body.be32(16) == u32(side) and files[i].body.be32(20) == u32(side)
  }
}
