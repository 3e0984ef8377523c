import crc
import test_tabs { open_tab, becomes_true }
import ./design { Design }
import ./drawings/picture { Picture, read_png }
import ./geometry/vector { Vector }
import ./page_helpers { shown_path, tiny_path }
import ./rules/emblem { Emblem }
import ./rules/pixels { Stencil, differing_pixels }
import ./rules/shape { Shape }

with test_tabs

test "the mark's file is the mark on the page" {
  tab = open_tab("/?animal=hare&a=8&simple=3&ink=plum")
  tab.click("Download the mark as SVG")
  [file] = tab.downloads() else panic("expected one file")
  expect file.name == "hare-solid-mark.svg"
  expect file.text().starts_with("<svg ")
  for part in [
    `xmlns="http://www.w3.org/2000/svg"`,
    `fill="#75387f"`,
    `fill-rule="evenodd"`,
    shown_path(tab),
  ] {
    expect file.text().split_text(part).list().size == 2
  }
}

test "the tiny mark's file is the tiny mark" {
  tab = open_tab("/")
  tab.click("Download the tiny mark as SVG")
  expect tab.downloads()[0].name == "flamingo-tiny-mark.svg"
  expect tab.downloads()[0].text().contains(tiny_path(tab))
}

test "the sheet's file escapes the club's name, and has no control characters" {
  tab = open_tab("/?club=%3CRod%3E%0B%26%20Reel")
  tab.click("Download the sheet as SVG")
  text = tab.downloads()[0].text()
  expect text.contains("&lt;Rod&gt; &amp; Reel")
    and text.contains("A flamingo in 56 arcs of 6 radii")
}

// A link that a club has saved, with the address that it opens and the checksums of its SVG files.
data SavedLink { link: Text, address: Text, checksums: List<Int> }

const hare_link = SavedLink {
  link: "/?animal=hare&a=19&b=8&c=-6&plump=20&radii=5&simple=3",
  address: "/?animal=hare&a=19&b=8&c=-6&plump=20&simple=3&radii=5&facing=left&ink=coral&club=",
  checksums: [3982146657, 3786018315, 2476362492, 201462690],
}

const fox_link = SavedLink {
  link: "/?animal=fox&keep=eye&simple=3",
  address: "/?animal=fox&a=0&b=0&c=0&plump=0&simple=3&radii=6&facing=left&ink=coral&club=&keep=eye",
  checksums: [368989456, 124394737, 643298529, 2624417641],
}

test "a saved link goes on giving the same files, even with an ending that chooses nothing" {
  set_time_limit(2m)
  (saved, ending) = each(
    (hare_link, ""),
    (hare_link, "&keep="),
    (hare_link, "&keep=%FF,,beak"),
    (fox_link, ""),
    (fox_link, "&ball="),
    (fox_link, "&ball=no"),
    (fox_link, "&ball=%FF"),
  )
  tab = open_tab("{saved.link}{ending}")
  for piece in ["mark", "tiny mark", "badge", "sheet"] { tab.click("Download the {piece} as SVG") }
  expect tab.downloads().map(file => Int(crc.crc32(0, file.body))) == saved.checksums
  expect tab.address() == saved.address
}

test "each mark is saved as a square PNG of its own size" {
  tab = open_tab("/?animal=fox")
  tab.click("Download the mark as PNG")
  tab.click("Download the tiny mark as PNG")
  expect becomes_true(20s, () => tab.downloads().size == 2)
  files = tab.downloads()
  expect files.map(file => file.name) == ["fox-solid-mark.png", "fox-tiny-mark.png"]
  for i, side in [2048, 64] {
    expect files[i].body[1..4] == "PNG".bytes
    expect files[i].body.be32(16) == u32(side) and files[i].body.be32(20) == u32(side)
  }
}

test "each PNG shows the whole of its own mark, in the chosen color on a clear ground" {
  set_time_limit(2m)
  tab = open_tab("/?animal=hare&a=8&plump=-6&simple=2&facing=right")
  tab.click("Plum")
  tab.click("Download the mark as PNG")
  tab.click("Download the tiny mark as PNG")
  expect becomes_true(20s, () => tab.downloads().size == 2)

  hare = Emblem.of(Shape { animal: :hare, pose: [8, 0, 0], plumpness: -6, faces_right: true })
  for i, mark in [hare.simplified(2).mark, hare.tiny.mark] {
    picture = read_png(tab.downloads()[i].body)
    expect_shape(picture, mark)
    expect picture.pixels.chunks(4).all(pixel => pixel[3] < 255 or pixel[..3] == [0x75, 0x38, 0x7f])
  }
}

test "a kept eye is a hole in the tiny mark's SVG and PNG" {
  set_time_limit(2m)
  tab = open_tab("/?animal=flamingo&keep=eye&simple=6")
  tab.click("Download the tiny mark as SVG")
  tab.click("Download the tiny mark as PNG")
  expect becomes_true(20s, () => tab.downloads().size == 2)

  tiny = Emblem.of(Shape { kept: ["Eye"] }).tiny.mark
  [_, [eye]] = tiny.outlines else panic("expected one round hole")
  [svg, png] = tab.downloads() else panic("expected two files")
  expect svg.text().contains(outlines_path(tiny.outlines)) and svg.text().contains("evenodd")

  (picture, frame) = (read_png(png.body), Frame.snug(tiny))
  expect_shape(picture, tiny)
  at = (eye.center - Vector { x: frame.left, y: frame.top }) * (64.0 / frame.side)
  expect opacity(picture, at.x.floor().to_int_clamped(), at.y.floor().to_int_clamped(), 1) < 0.5
}

test "the mark's PNG shows the whole ball and the whole hare" {
  set_time_limit(2m)
  tab = open_tab("/?animal=hare&a=20&b=-20&c=20&plump=20&radii=9&ball=yes")
  tab.click("Download the mark as PNG")
  expect becomes_true(20s, () => tab.downloads().size == 1)

  shape = Shape { animal: :hare, pose: [20, -20, 20], plumpness: 20, most_radii: 9 }
  hare = Emblem.of(shape)
  both = Design { shape, has_ball: true }.version(hare, 0).mark
  expect both.outlines.size == hare.full.mark.outlines.size + 1
  expect_shape(read_png(tab.downloads()[0].body), both)
}

test "the tiny mark's files are the same with the ball as without it, byte for byte" {
  set_time_limit(2m)
  tab = open_tab("/?animal=hare&a=20&b=-20&c=20&plump=20&radii=9")
  for saved in [2, 4] {
    for format in ["SVG", "PNG"] { tab.click("Download the tiny mark as {format}") }
    expect becomes_true(20s, () => tab.downloads().size == saved)
    tab.click("Ball")
  }

  files = tab.downloads().map(file => file.body)
  expect files[..2] == files[2..]
}

// Cuts the picture into 64 by 64 squares, and compares the ink in each with the mark's.
fn expect_shape(picture: Picture, mark: Mark) {
  (stencil, frame) = (Stencil(mark.outlines), Frame.snug(mark))
  (units, pixels) = (frame.side / 64.0, picture.width / 64)

  // The stencil only samples each square, and a browser may draw an edge a third of a pixel off.
  allowance = 0.05 + 1.0 / F64(3 * pixels)
  var area = 0.0
  for row in 0..64 {
    for column in 0..64 {
      corner = Vector { x: frame.left + F64(column) * units, y: frame.top + F64(row) * units }
      ink = opacity(picture, column * pixels, row * pixels, pixels)
      expect ink.is_near(stencil.share_of(corner, units), allowance)
      area += ink * units * units
    }
  }

  // A frame that cut part of the mark off would lose some of its area.
  expect (area / F64(differing_pixels(mark.outlines, []))).is_near(1.0, 0.01)
}

// The average over a square of pixels, from 0 to 1.
fn opacity(picture: Picture, left: Int, top: Int, side: Int) -> F64 {
  var total = 0
  for y in top..top + side {
    for x in left..left + side { total += picture.at(x, y)[3] }
  }

  F64(total) / F64(255 * side * side)
}
