import ../animals/animal { Animal, Setting, farthest }
import ../commands
import ../design { Ink, longest_name }
import ../drawings/frame { Frame }
import ../drawings/solid { Solid }
import ../rules/emblem { Emblem }
import ../rules/shape { Shape, loosest_limit, tightest_limit }
import ../studio
import ./keep { Keep }
import ./slider { LabeledSlider }

pub view Controls() {
  live last_step = studio.chosen.last_step()

  <aside aria-label="Controls">
    <div class="animals" role="group" aria-label="Animal">
      for animal in Animal.all { <AnimalButton animal={animal}/> }
    </div>
    <fieldset>
      <legend>"Pose"</legend>
      for i, joint in studio.shape.animal.joints() key i {
        <LabeledSlider
          slider={:pose(i)}
          label={joint.name}
          reading={in_words(studio.shape.pose[i], joint.low, joint.high)}
          low={-farthest}
          high={farthest}
        />
      }
      <div class="switches">
        <Switch
          label="Face right"
          is_on={studio.shape.faces_right}
          on.flip={studio.change(it => it.shape.faces_right = value)}
        />
        <Switch
          label="Ball"
          is_on={studio.chosen.has_ball}
          on.flip={studio.change(it => it.has_ball = value)}
        />
      </div>
    </fieldset>
    <fieldset>
      <legend>"Build"</legend>
      <LabeledSlider
        slider={:plumpness}
        label="Plumpness"
        reading={in_words(studio.shape.plumpness, "lean", "plump")}
        low={-farthest}
        high={farthest}
      />
      <LabeledSlider
        slider={:simplicity}
        label="Simplicity"
        reading={
          if @last_step == 0 {
            "all kept"
          } else {
            "{studio.chosen.simplicity} of {@last_step} removed"
          }
        }
        low={0}
        high={@last_step}
      />
      <Keep/>
      <LabeledSlider
        slider={:radii}
        label="Radii"
        reading="at most {studio.shape.most_radii}"
        low={tightest_limit}
        high={loosest_limit}
      />
    </fieldset>
    <fieldset>
      <legend>"Your club"</legend>
      <input
        aria-label="Name"
        placeholder="Your club's name"
        maxlength={longest_name}
        value={studio.chosen.club}
        on.input={studio.apply(:type_name(value))}
        on.keydown={if event.key == "Enter" { studio.apply(:finish(:name_box)) }}
        on.blur={studio.apply(:finish(:name_box))}
      />
      <div class="inks" role="group" aria-label="Color">
        for ink in Ink.all {
          <button
            class="plain"
            aria-label={ink.label}
            data-tip={ink.label}
            aria-pressed={studio.chosen.ink == ink}
            style.color={ink.color}
            on.click={studio.change(it => it.ink = ink)}
          ></button>
        }
      </div>
    </fieldset>
  </aside>
}

view AnimalButton(animal: Animal) {
  live mark = Emblem.of(Shape { animal }).tiny.mark

  <button
    class="plain"
    aria-pressed={studio.shape.animal == animal}
    on.click={commands.choose_animal(animal)}
  >
    <span aria-hidden="true">
      <Solid mark={@mark} frame={Frame.snug(@mark)} color="currentColor" label={animal.label}/>
    </span>
    {animal.label}
  </button>
}

view Switch(label: Str, is_on: Bool, on.flip: Bool) {
  <label>
    {label}
    <input type="checkbox" role="switch" checked={is_on} on.change={on.flip(checked)}/>
  </label>
}

fn in_words(setting: Setting, low: Str, high: Str) -> Text {
  if setting == 0 { return "natural" }
  "{setting.abs() * 100 / farthest}% {if setting < 0 { low } else { high }}"
}
