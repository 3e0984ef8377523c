// Uses the page at random, and compares it with a plain list of the designs that were chosen.
import random { Rng }
import test_tabs { BrowserTab, css }
import ./page_helpers {
  Pointer, add_to_name, open_phone, scrolled, set_fragment, track, use_slider,
}

with test_tabs

data Choices {
  animal: Text = "Flamingo",
  sliders: List<Int> = [0, 0, 0, 0, 0, 6],
  has_ball: Bool = false,
  name: Text = "",
}

// Undo and Redo move `at` along the designs. Back and Forward move `entry` along the entries.
data Model {
  designs: List<Choices> = [Choices {}],
  at: Int = 0,
  is_typing: Bool = false,
  entries: List<Choices> = [Choices {}],
  entry: Int = 0,
}

fn Model.current(self) -> Choices { @designs[@at] }

fn Model.step(edit self, adjust: fn(edit Choices)) {
  var next = @current()
  adjust(edit next)
  @is_typing = false
  if next == @current() { return }
  @designs.truncate(@at + 1)
  @designs.push(next)
  @at += 1
}

type Act =
  | write
  | enter
  | leave_box
  | slide
  | scroll
  | arrow_key
  | animal
  | ball
  | undo
  | redo
  | fragment
  | back
  | forward

// Some acts come up more often, since they go wrong only when they follow one another.
const acts: List<Act> = Act.all + [
  :write, :write, :write, :slide, :slide, :slide, :scroll, :scroll, :fragment, :back, :back,
  :forward,
]

// Where each slider may be pressed. Closer together, a finger's drag would count as a tap.
const wide_stops: List<Int> = [-20, -12, -4, 0, 4, 12, 20]

const stops: List<List<Int>> = [
  wide_stops,
  wide_stops,
  wide_stops,
  wide_stops,
  [0, 2, 3, 5, 7],
  [4, 5, 6, 7, 9],
]

test "the page, its address, Undo and Redo hold just the things that were done, one at a time" {
  set_time_limit(3m)
  var rng = random.new(each(1..=4)), model = Model {}
  tab = open_phone()
  for _ in 0..60 {
    perform(tab, pick(edit rng, acts), edit model, edit rng)
    expect_to_match(tab, model)
  }

  while model.at > 0 {
    perform(tab, :undo, edit model, edit rng)
    expect_to_match(tab, model)
  }

  while model.at < model.designs.size - 1 {
    perform(tab, :redo, edit model, edit rng)
    expect_to_match(tab, model)
  }
}

fn perform(tab: BrowserTab, act: Act, edit model: Model, edit rng: Rng) {
  i = rng.below(6)
  slider = slider_names(tab)[i]
  match act {
    :write => {
      add_to_name(tab, "a")
      if model.is_typing {
        model.designs[model.at].name += "a"
      } else {
        model.step(it => it.name += "a")
      }

      model.is_typing = true
    }
    :enter | :leave_box => {
      tab.press_in("Name", if act == :enter { "enter" } else { "tab" })
      model.is_typing = false
    }
    :slide => {
      pointer = pick(edit rng, Pointer.all)
      count = rng.between(1, 3)
      path = rng.sample(stops[i], count)
      use_slider(tab, pointer, slider, path)

      // A finger that only taps the thumb changes nothing, and leaves the focus where it is.
      if pointer == :mouse or path != [model.current().sliders[i]] {
        model.step(it => it.sliders[i] = path[count - 1])
      }
    }
    :scroll => {
      other: Text = pick(edit rng, ["Fox", "Ball", "Eye", "Name", "Plum", "Every circle"])
      swipe(tab, if rng.chance(0.75) { track(slider) } else { other }, model, edit rng)
    }
    :arrow_key => {
      tab.press_in(track(slider), "left")
      model.step(it => it.sliders[i] = max(it.sliders[i] - 1, stops[i][0]))
    }
    :animal => {
      animal: Text = pick(edit rng, ["Flamingo", "Fox", "Whale", "Hare"])
      tab.click(animal)
      model.step(it => it.animal = animal)
    }
    :ball => {
      tab.click("Ball")
      model.step(it => it.has_ball = not it.has_ball)
    }
    :undo | :redo => {
      (button, to) = if act == :undo { ("Undo", model.at - 1) } else { ("Redo", model.at + 1) }
      if model.designs.get(to) is none { return }
      tab.click(button)
      model.at = to
      model.is_typing = false
    }
    :fragment => {
      set_fragment(tab, "part-{rng.next()}")
      model.entries.truncate(model.entry + 1)
      model.entries.push(model.current())
      model.entry += 1
    }
    :back | :forward => {
      to = if act == :back { model.entry - 1 } else { model.entry + 1 }
      arrived = model.entries.get(to) else return
      if act == :back { tab.back() } else { tab.forward() }
      if arrived != model.current() { model.step(it => it = copy arrived) }
      model.entry = to
    }
  }

  model.entries[model.entry] = model.current()
}

// Scrolls from anywhere across a control, with a wobble and at a slant. Nothing changes on the way.
fn swipe(tab: BrowserTab, control: Str, model: Model, edit rng: Rng) {
  box = tab.bounding_box(control)
  (x, y) = (box.width * (0.1 + 0.8 * rng.float()), box.height * (0.3 + 0.4 * rng.float()))
  tab.finger_down(control, x, y)
  before = scrolled(tab)

  // Any more of either, and its first 15 pixels could be mostly sideways, which makes it a drag.
  tab.finger_move(control, x + F64(rng.between(-6, 6)), y)
  can_go_down = before > 0.0 and tab.bounding_box(control).y + y + 80.0 < 844.0
  rise = if can_go_down and rng.chance(0.5) { -80.0 } else { 80.0 }
  tab.finger_move(control, x + F64(rng.between(-30, 30)), y - rise)
  expect scrolled(tab) != before
  expect_to_match(tab, model)
  tab.finger_up()
}

fn expect_to_match(tab: BrowserTab, model: Model) {
  expect choices_shown(tab) == model.current()
  expect tab.address().cut('#').0 == address_of(model.current())
  expect tab.is_enabled("Undo") == (model.at > 0)
  expect tab.is_enabled("Redo") == (model.at < model.designs.size - 1)
}

fn choices_shown(tab: BrowserTab) -> Choices {
  Choices {
    animal: tab.texts(css(".animals [aria-pressed=true]")).join(" and "),
    sliders: slider_names(tab).map(name => tab.value(track(name)).to_int() else panic("no number")),
    has_ball: tab.is_checked("Ball"),
    name: tab.value("Name"),
  }
}

fn address_of(choices: Choices) -> Text {
  [a, b, c, plump, simple, radii] = choices.sliders else panic("there are six sliders")
  ball = if choices.has_ball { "&ball=yes" } else { "" }
  "/?animal={choices.animal.lower_ascii()}&a={a}&b={b}&c={c}&plump={plump}&simple={simple}"
    + "&radii={radii}&facing=left&ink=coral&club={choices.name}{ball}"
}

fn slider_names(tab: BrowserTab) -> List<Text> { tab.texts(css(".slider span:first-child")) }

fn pick<T: Copy>(edit rng: Rng, items: [T]) -> T { rng.choice(items) else panic("there are none") }
