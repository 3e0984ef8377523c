import ../design { Slider }
import ../studio
import ./touch { Finger, Report, follow }

pub view LabeledSlider(slider: Slider, label: Str, reading: Str, low: Int, high: Int) {
  var finger = Finger()

  fn hear(report: Report) { follow(edit @finger, slider, report) }

  <label class="slider">
    <span>{label}</span>
    <span class="reading">{reading}</span>
    <input
      type="range"
      aria-label={label}
      aria-valuetext={reading}
      disabled={low == high}
      min={low}
      max={high}
      value={studio.chosen.position(slider)}
      on.input={hear(:thumb_move(value))}
      on.change={studio.apply(:finish(:slider(slider)))}
      on.touchstart={hear(:touch_start)}
      on.pointermove={hear(:pointer_move)}
      on.pointerup={hear(:pointer_up(value.to_int() else panic("a slider holds a number")))}
      on.pointercancel={hear(:pointer_cancel)}
      on.touchend={hear(:touch_end)}
      on.touchcancel={hear(:touch_end)}
    />
  </label>
}
