// The page's state: the design, and the marks that follow from it.
import ./design { Design }
import ./drawings/frame { Frame }
import ./rules/emblem { Emblem }

pub var chosen = Design {}

// This is separate so that the emblem is only worked out again when its shape changes.
pub live shape = @chosen.shape
pub live drawn = Emblem.of(@shape)
pub live version = @drawn.simplified(@chosen.simplicity)

// Framing the full mark keeps the picture still while it's simplified.
pub live stage = Frame.around(@drawn.full.mark, 0.12)

pub fn preview(adjust: fn(edit Design)) {
  var next = @chosen
  adjust(edit next)
  @chosen = next
}
