// The page's state: the design, and the marks that follow from it.
import extra/undo { History }
import ./address { design_in_address }
import ./design { Design, Slider, sliders }
import ./drawings/frame { Frame }
import ./rules/emblem { Emblem }

pub var chosen = design_in_address()

// The design without the typing and the drags that are under way. Each of those becomes a step of
// its own when it ends, whatever order the browser reports them in.
var settled = @chosen
var history = History<Design>.new()

pub live can_undo = @history.can_undo() or @chosen != @settled
pub live can_redo = @history.can_redo() and @chosen == @settled

// This is separate so that the emblem is only worked out again when its shape changes.
pub live shape = @chosen.shape
pub live emblem = Emblem.of(@shape)
pub live version = @chosen.version(@emblem, @chosen.simplicity)

// Framing the full mark holds the picture still while it's simplified.
pub live frame = Frame.around(@chosen.version(@emblem, 0).mark.arcs(), 0.135)

pub fn type_name(take name: Text) { @chosen.club = name }

pub fn finish_typing() { record(Design { ..@settled, club: @chosen.club }) }

// Shows part of a slider's move. Call `finish_sliding` when it's over.
pub fn slide(slider: Slider, position: Int) {
  // A tap on the thumb isn't a change, so it doesn't end the typing.
  if position == @chosen.position(slider) { return }
  finish_typing()
  @chosen.slide(slider, position)
}

pub fn finish_sliding(slider: Slider) {
  var next = @settled
  next.slide(slider, @chosen.position(slider))
  record(next)
}

// Takes back a move that hasn't finished, and leaves no step.
pub fn cancel_sliding(slider: Slider) { @chosen.slide(slider, @settled.position(slider)) }

// Makes a change that's a step by itself, even if it interrupts a drag.
pub fn change(adjust: fn(edit Design)) {
  settle()
  var next = @chosen
  adjust(edit next)
  @chosen = next
  record(next)
}

fn settle() {
  for slider in sliders { finish_sliding(slider) }
  finish_typing()
}

fn record(take next: Design) {
  if next == @settled { return }
  @history.record(@settled)
  @settled = next
}

pub fn step_back() {
  settle()
  @history.undo(edit @chosen)
  @settled = @chosen
}

pub fn step_forward() {
  settle()
  @history.redo(edit @chosen)
  @settled = @chosen
}
