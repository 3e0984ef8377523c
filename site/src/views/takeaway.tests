import test_tabs { css, open_tab, wait }

with test_tabs

test "a printout is the whole sheet and nothing else, even if it's zoomed in" {
  // This is the room inside the margins of A4 and Letter on their sides, and of A4 upright.
  (width, height) = each((1062, 733), (995, 755), (733, 1062))
  sheet = css("#sheet svg[role=img]")
  tab = open_tab("/")
  unzoomed = tab.bounding_box(sheet).width
  tab.click("Zoom in")
  wait(1s)
  expect tab.bounding_box(sheet).width > unzoomed
  tab.click("Copy link")
  expect tab.is_visible("The link is copied.")

  tab.resize(width, height)
  tab.set_printing(true)
  [_, printed] = tab.screen().lines() else panic("there's more than the address and the sheet")
  expect printed.starts_with("(The construction sheet)") and printed.ends_with("a marked point")

  box = tab.bounding_box(sheet)
  expect box.x >= 0.0 and box.x + box.width <= F64(width) and box.width > 0.9 * F64(width)
  expect box.y == 0.0 and (box.width / box.height).is_near(1680.0 / 1188.0, 0.001)

  // Its holder cuts none of it off, and there's nothing left over for a second page.
  expect tab.bounding_box(css("#sheet")) == box
  expect tab.bounding_box(css("html")).height <= F64(height)
}

test "the sheet's zoom buttons cover neither the ball nor the animal, at any width" {
  set_time_limit(2m)
  tab = open_tab("/?animal={each("flamingo", "fox")}&ball=yes")
  for width in [340, 390, 700, 870, 1000, 1130, 1280] {
    tab.resize(width, 800)
    sheet = tab.bounding_box(css("#sheet svg[role=img]"))
    mark = tab.bounding_box(css("#sheet path[fill-opacity='0.09']"))
    buttons = tab.bounding_box(css("#sheet :has(> button)"))
    holder = tab.bounding_box(css("#sheet"))
    expect not buttons.overlaps(mark) and buttons.y + buttons.height <= holder.y + holder.height
    expect sheet.y == holder.y and sheet.width == holder.width
  }
}
