// What the buttons do that takes more than setting one field. Each is one step for Undo.
import ./animals/animal { Animal, Pose, Setting, farthest }
import ./rules/shape { Shape }
import ./studio

pub fn toggle(feature: Str) {
  others = studio.chosen.shape.kept.filter(name => name != feature)
  studio.change(
    it => it.keep_only(if it.shape.kept.has(feature) { others } else { others + [feature] })
  )
}

// A feature stays kept if this animal has one of the same name.
pub fn choose_animal(animal: Animal) {
  studio.change(it => {
    it.shape.animal = animal
    it.keep_only(it.shape.kept)
  })
}

// Tries another pose and build for the same animal.
pub fn shuffle() {
  pose: Pose = [any_setting(), any_setting(), any_setting()]
  plumpness = any_setting()
  studio.change(it => it.shape = Shape { ..it.shape, pose, plumpness })
}

fn any_setting() -> Setting { Random.below(2 * farthest + 1) - farthest }

// Puts the sliders back, and leaves the other choices.
pub fn reset_sliders() {
  studio.change(it => {
    it.shape = Shape {
      animal: it.shape.animal,
      faces_right: it.shape.faces_right,
      kept: it.shape.kept,
    }

    it.simplicity = 0
  })
}
