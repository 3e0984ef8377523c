// Saves drawings as files.
import browser
import widgets/toasts
import ./drawings/frame { Frame }
import ./drawings/paths { outlines_path }
import ./rules/mark { Mark }

// The file is a copy of the drawing on the page, so the two can't differ.
pub fn save_svg(name: Str, holder_id: Str) {
  drawing = document.query_selector("#{holder_id} svg[role=img]") else panic("no drawing")
  text = XMLSerializer().serialize_to_string(drawing)
  Files.download(File([text], "{name}.svg", type: "image/svg+xml"))
}

// A square picture with a clear background.
pub action save_png(name: Text, mark: Mark, color: Literal, pixels: Int) {
  queue if running

  canvas = OffscreenCanvas(pixels, pixels)
  pen = canvas.get_context("2d") else return apologize()
  frame = Frame.snug(mark)
  pen.scale(F64(pixels) / frame.side, F64(pixels) / frame.side)
  pen.translate(-frame.left, -frame.top)
  pen.fill_style = color
  pen.fill(Path2D(outlines_path(mark.outlines)), :evenodd)

  picture = await canvas.convert_to_blob() catch _ { return apologize() }
  Files.download(File([picture], "{name}.png", type: "image/png"))
}

fn apologize() {
  toasts.show("This browser couldn't make a PNG. Try the SVG.", kind: :error)
}
