// Reads a PNG file, so that tests can judge its picture. It knows only the kind that a canvas
// saves.
import gzip

// `pixels` has four bytes for each pixel: red, green, blue and opacity.
pub data Picture { width: Int, height: Int, pixels: List<u8> }

pub fn Picture.at(self, x: Int, y: Int) -> [u8] {
  start = 4 * (y * @width + x)
  @pixels[start..start + 4]
}

pub fn read_png(file: [u8]) -> Picture {
  if file[1..4] != "PNG".bytes or file[24..29] != [8, 6, 0, 0, 0] { panic("not a plain RGBA PNG") }

  var packed = List<u8>(), at = 8
  while at < file.size {
    size = number_at(file, at)
    if file[at + 4..at + 8] == "IDAT".bytes { packed.extend(file[at + 8..at + 8 + size]) }
    at += size + 12
  }

  rows = gzip.decompress(packed, format: :zlib) catch e { panic("can't unpack it: {e}") }
  width = number_at(file, 16)
  Picture { width, height: number_at(file, 20), pixels: unfiltered(rows, 4 * width) }
}

fn number_at(file: [u8], at: Int) -> Int { Int(file.be32(at) else panic("cut short")) }

// Each byte is saved as its difference from a guess, and a row's first byte says how to guess.
fn unfiltered(rows: [u8], row_size: Int) -> List<u8> {
  var pixels = List<u8>(), above = List.filled(4 + row_size, u8(0))
  for saved in rows.chunks(1 + row_size) {
    // A blank pixel goes first, so that every real one has a neighbor on its left.
    var row = List.filled(4, u8(0))
    for i, difference in saved[1..] {
      row.push(difference +% guess(saved[0], row[i], above[i + 4], above[i]))
    }

    pixels.extend(row[4..])
    above = row
  }

  pixels
}

fn guess(method: u8, left: u8, above: u8, diagonal: u8) -> u8 {
  match method {
    0 => 0
    1 => left
    2 => above
    3 => u8((Int(left) + above) / 2)
    4 => {
      trend = Int(left) + above - diagonal
      [left, above, diagonal].min_by(byte => (trend - byte).abs()) else panic("no neighbors")
    }
    else => panic("no such filter")
  }
}
