// One act is one step for Undo. A press makes its step at once. A spell of typing or a use of a
// slider shows as it goes, and makes its step when it finishes.
import extra/undo { History }
import ./design { Design, Slider, sliders }

// A control whose act takes a while.
pub type Control = name_box | slider(Slider)

// `change` is a whole act, such as a press. `cancel` takes back a slider's act, and leaves no step.
pub type Input =
  | change(Design)
  | type_name(Text)
  | slide(Slider, position: Int)
  | finish(Control)
  | cancel(Slider)
  | undo
  | redo

// `settled` is the chosen design without the acts that are under way, and `history` has the steps
// on each side of it. The chosen design stays outside, since views read a var of its own faster.
pub type Timeline { settled: Design, history: History<Design> }

pub fn Timeline.new(design: Design) -> Timeline {
  Timeline { settled: design, history: History<Design>.new() }
}

pub fn Timeline.can_undo(self, chosen: Design) -> Bool { @history.can_undo() or chosen != @settled }

pub fn Timeline.can_redo(self, chosen: Design) -> Bool {
  @history.can_redo() and chosen == @settled
}

pub fn Timeline.apply(edit self, edit chosen: Design, input: Input) {
  match input {
    :change(design) => {
      @finish_all(chosen)
      chosen = design
      @step_to(design)
    }
    :type_name(name) => chosen.club = name
    :slide(slider, position) => {
      // A tap on the thumb isn't a change, so it doesn't end the typing.
      if position == chosen.position(slider) { return }
      @finish(chosen, :name_box)
      chosen.slide(slider, position)
    }
    :finish(control) => @finish(chosen, control)
    :cancel(slider) => chosen.slide(slider, @settled.position(slider))
    :undo | :redo => {
      @finish_all(chosen)
      if input is :undo { @history.undo(edit chosen) } else { @history.redo(edit chosen) }
      @settled = chosen
    }
  }
}

// The step has only this control's part of the design. So acts that overlap are still a step each,
// whatever order the browser reports them in.
fn Timeline.finish(edit self, chosen: Design, control: Control) {
  var next = @settled
  match control {
    :name_box => next.club = chosen.club
    :slider(slider) => next.slide(slider, chosen.position(slider))
  }

  @step_to(next)
}

fn Timeline.finish_all(edit self, chosen: Design) {
  for slider in sliders { @finish(chosen, :slider(slider)) }
  @finish(chosen, :name_box)
}

// An act that changes nothing is no step.
fn Timeline.step_to(edit self, take next: Design) {
  if next == @settled { return }
  @history.record(@settled)
  @settled = next
}
