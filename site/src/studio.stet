// The page's state: the design, and the marks that follow from it.
import ./address { design_in_address }
import ./design { Design }
import ./drawings/frame { Frame }
import ./rules/emblem { Emblem }
import ./timeline { Input, Timeline }

pub var chosen = design_in_address()
var timeline = Timeline(@chosen)

pub live can_undo = @timeline.can_undo(@chosen)
pub live can_redo = @timeline.can_redo(@chosen)

// This is separate so that the emblem is only worked out again when its shape changes.
pub live shape = @chosen.shape
pub live emblem = Emblem.of(@shape)
pub live version = @chosen.version(@emblem, @chosen.simplicity)

// Framing the full mark holds the picture still while it's simplified.
pub live frame = Frame.around(@chosen.version(@emblem, 0).mark.arcs(), 0.135)

pub fn apply(input: Input) { @timeline.apply(edit @chosen, input) }

// Makes a change that's a step by itself, even if it interrupts a drag.
pub fn change(adjust: fn(edit Design)) {
  var next = @chosen
  adjust(edit next)
  apply(:change(next))
}
