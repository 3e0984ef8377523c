// One act is one step for Undo. A press makes its step at once. A spell of typing or a use of a
// slider shows as it goes, and makes its step when it finishes.
import extra/undo { History }
import ./design { Design, Slider, sliders }

// A control whose act takes a while.
pub type Control = name_box | slider(Slider)

// `change` is a whole act, such as a press. `cancel` takes back a slider's act, and leaves no step.
pub type Input =
  | change(Design)
  | type_name(Text)
  | slide(Slider, position: Int)
  | finish(Control)
  | cancel(Slider)
  | undo
  | redo

// `settled` is `current` without the acts that are under way, and `history` has the steps on each
// side of it.
pub type Timeline { pub readonly current: Design, settled: Design, history: History<Design> }

pub fn Timeline.new(design: Design) -> Timeline {
  Timeline { current: design, settled: design, history: History<Design>.new() }
}

pub fn Timeline.can_undo(self) -> Bool { @history.can_undo() or @current != @settled }
pub fn Timeline.can_redo(self) -> Bool { @history.can_redo() and @current == @settled }

pub fn Timeline.apply(edit self, input: Input) {
  match input {
    :change(design) => {
      @finish_all()
      @current = design
      @step_to(design)
    }
    :type_name(name) => @current.club = name
    :slide(slider, position) => {
      // A tap on the thumb isn't a change, so it doesn't end the typing.
      if position == @current.position(slider) { return }
      @finish(:name_box)
      @current.slide(slider, position)
    }
    :finish(control) => @finish(control)
    :cancel(slider) => @current.slide(slider, @settled.position(slider))
    :undo | :redo => {
      @finish_all()
      if input is :undo { @history.undo(edit @current) } else { @history.redo(edit @current) }
      @settled = @current
    }
  }
}

// The step has only this control's part of the design. So acts that overlap are still a step each,
// whatever order the browser reports them in.
fn Timeline.finish(edit self, control: Control) {
  var next = @settled
  match control {
    :name_box => next.club = @current.club
    :slider(slider) => next.slide(slider, @current.position(slider))
  }

  @step_to(next)
}

fn Timeline.finish_all(edit self) {
  for slider in sliders { @finish(:slider(slider)) }
  @finish(:name_box)
}

// An act that changes nothing is no step.
fn Timeline.step_to(edit self, take next: Design) {
  if next == @settled { return }
  @history.record(@settled)
  @settled = next
}
