// The page's state: the design, and the marks that follow from it.
import router
import extra/undo { History }
import ./animals/animal { Animal, Pose, Setting, farthest }
import ./design { Design, Slider, sliders }
import ./drawings/frame { Frame }
import ./link { link_to, read_link }
import ./rules/emblem { Emblem }
import ./rules/shape { Shape }

pub var chosen = design_in_address()

// The design without the typing and the drags that are under way. Each of those becomes a step of
// its own when it ends, whatever order the browser reports them in.
var settled = @chosen
var history = History<Design>.new()

pub live can_undo = @history.can_undo() or @chosen != @settled
pub live can_redo = @history.can_redo() and @chosen == @settled

// This is separate so that the emblem is only worked out again when its shape changes.
pub live shape = @chosen.shape
pub live emblem = Emblem.of(@shape)
pub live version = @chosen.version(@emblem, @chosen.simplicity)

// Framing the full mark holds the picture still while it's simplified.
pub live frame = Frame.around(@chosen.version(@emblem, 0).mark.arcs(), 0.135)

// The feature whose toggle has the pointer or the focus.
pub var pointed_out: Text? = none

// The address is the only place where a design is saved, so this doesn't wait for a pause. The
// router stays within a browser's limit on changes by itself.
task follow_with_address {
  restart on @chosen

  // Rewriting an address that Back or Forward has just brought up would drop its #.
  if router.arrival == :back_forward and design_in_address() == @chosen { return }
  router.replace(link_to(@chosen))
}

// Once a # has been added by hand, Back and Forward can change the address of a page that's open.
task follow_back_and_forward {
  run while router.arrival == :back_forward
  restart on router.url

  arrived = design_in_address()
  if arrived != @chosen { change(it => it = arrived) }
}

fn design_in_address() -> Design { read_link(name => router.query(name)) }

pub fn type_name(take name: Text) { @chosen.club = name }

pub fn finish_typing() { record(Design { ..@settled, club: @chosen.club }) }

// Shows part of a slider's move. Call `finish_sliding` when it's over.
pub fn slide(slider: Slider, position: Int) {
  // A tap on the thumb isn't a change, so it doesn't end the typing.
  if position == @chosen.position(slider) { return }
  finish_typing()
  @chosen.slide(slider, position)
}

pub fn finish_sliding(slider: Slider) {
  var next = @settled
  next.slide(slider, @chosen.position(slider))
  record(next)
}

// Takes back a move that hasn't finished, and leaves no step.
pub fn cancel_sliding(slider: Slider) { @chosen.slide(slider, @settled.position(slider)) }

// Makes a change that's a step by itself, even if it interrupts a drag.
pub fn change(adjust: fn(edit Design)) {
  settle()
  var next = @chosen
  adjust(edit next)
  @chosen = next
  record(next)
}

fn settle() {
  for slider in sliders { finish_sliding(slider) }
  finish_typing()
}

fn record(take next: Design) {
  if next == @settled { return }
  @history.record(@settled)
  @settled = next
}

pub fn step_back() {
  settle()
  @history.undo(edit @chosen)
  @settled = @chosen
}

pub fn step_forward() {
  settle()
  @history.redo(edit @chosen)
  @settled = @chosen
}

pub fn toggle(feature: Str) {
  others = @chosen.shape.kept.filter(name => name != feature)
  change(it => it.keep_only(if it.shape.kept.has(feature) { others } else { others + [feature] }))
}

pub fn point_out(take feature: Text?) { @pointed_out = feature }

// A feature stays kept if this animal has one of the same name.
pub fn choose_animal(animal: Animal) {
  change(it => {
    it.shape.animal = animal
    it.keep_only(it.shape.kept)
  })
}

// Tries another pose and build for the same animal.
pub fn shuffle() {
  pose: Pose = [any_setting(), any_setting(), any_setting()]
  plumpness = any_setting()
  change(it => it.shape = Shape { ..it.shape, pose, plumpness })
}

// Puts the sliders back, and leaves the other choices.
pub fn reset_sliders() {
  change(it => {
    it.shape = Shape {
      animal: it.shape.animal,
      faces_right: it.shape.faces_right,
      kept: it.shape.kept,
    }

    it.simplicity = 0
  })
}

fn any_setting() -> Setting { Random.below(2 * farthest + 1) - farthest }
