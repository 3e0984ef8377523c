// Decides which of a finger's moves of a slider count. A browser moves the thumb as soon as a
// finger lands, before it knows whether that finger will scroll. So the design doesn't follow until
// the finger drags the slider or lifts.
import browser
import ../design { Slider }
import ../studio

table State | thumb_counts: Bool {
  away      | true   // No finger is on the slider, so a mouse or a key is moving the thumb.
  landed    | false  // The finger may yet tap, drag or scroll.
  dragging  | true
  scrolling | false  // The browser has taken the finger over, and may go on moving the thumb.
}

// `landed_in_scroll` says that the page was already moving when the finger came down.
pub type Finger { state: State = :away, landed_in_scroll: Bool = false }

pub fn Finger.new() -> Finger { Finger {} }

// What the browser reports of a slider. Touch events mark a finger's stay, since one that lands
// during another's scroll has no pointer events, and so is never more than `landed`.
pub type Report =
  | touch_start
  | thumb_move(position: Int)
  | pointer_move
  | pointer_up(position: Int)
  | pointer_cancel
  | touch_end

pub fn follow(edit finger: Finger, slider: Slider, report: Report) {
  is_down = finger.state != :away
  match report {
    :touch_start => finger = Finger { state: :landed, landed_in_scroll: @is_scrolling }
    :thumb_move(position) => if finger.state.thumb_counts { studio.apply(:slide(slider, position)) }
    :pointer_move => if is_down { finger.state = :dragging }
    :pointer_up(position) => if is_down {
      stopped_a_glide = finger.landed_in_scroll and not @is_scrolling
      if not stopped_a_glide { studio.apply(:slide(slider, position)) }
      studio.apply(:finish(:slider(slider)))
    }
    // The finger sends no more pointer events, so it stays `scrolling` until its touch ends.
    :pointer_cancel => {
      if is_down { finger = Finger { state: :scrolling } }
      studio.apply(:cancel(slider))
    }
    :touch_end => finger = Finger()
  }
}

// After a flick, this stays true for as long as the page glides on.
var is_scrolling = false

task watch_scrolling {
  document.on_scroll(_ => @is_scrolling = true, capture: true)
  document.on_scrollend(_ => @is_scrolling = false, capture: true)

  // The listeners last only as long as their task.
  await until false
}
