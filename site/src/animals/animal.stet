import ../rules/figure { Figure }
import ./flamingo
import ./fox
import ./hare
import ./whale

pub const farthest = 20

// A slider's position, where 0 is the animal at rest.
pub type Setting = Int where -farthest <= it <= farthest

// What each of the three settings moves depends on the animal.
pub type Pose = [Setting; 3]

pub table Animal | label: Str {
  flamingo       | "Flamingo"
  fox            | "Fox"
  whale          | "Whale"
  hare           | "Hare"
}

// A slider's name, and the words for its two ends.
pub data Joint { name: Str, low: Str, high: Str }

pub fn Animal.joints(self) -> [Joint; 3] {
  match self {
    :flamingo => [
      joint("Neck", "drawn back", "reaching"), joint("Head", "bowed", "raised"),
      joint("Leg", "dangling", "tucked"),
    ]
    :fox => [
      joint("Head", "sniffing", "gazing up"), joint("Ears", "laid back", "pricked"),
      joint("Tail", "curled in", "swept out"),
    ]
    :whale => [
      joint("Body", "diving", "breaching"), joint("Tail", "trailing", "raised"),
      joint("Flipper", "spread", "folded"),
    ]
    :hare => [
      joint("Body", "landing", "springing"), joint("Ears", "streaming", "pricked"),
      joint("Legs", "gathered", "stretched"),
    ]
  }
}

pub fn Animal.figure(self, pose: Pose, plumpness: Setting) -> Figure {
  (first, second, third, plump) = (share(pose[0]), share(pose[1]), share(pose[2]), share(plumpness))
  match self {
    :flamingo => flamingo.figure(first, second, third, plump)
    :fox => fox.figure(first, second, third, plump)
    :whale => whale.figure(first, second, third, plump)
    :hare => hare.figure(first, second, third, plump)
  }
}

// The names of its features, in alphabetical order. They're the same at every setting.
pub fn Animal.features(self) -> List<Text> {
  names = @figure([0, 0, 0], 0).rings.flat_map(ring => ring).filter_map(peg => peg.feature)
  Map.of(names, name => (name, true)).keys().sorted()
}

// Whether the feature is a piece of ink by itself.
pub fn Animal.stands_apart(self, feature: Str) -> Bool {
  self == :whale and whale.drops.has(feature)
}

fn joint(name: Str, low: Str, high: Str) -> Joint { Joint { name, low, high } }
fn share(setting: Setting) -> F64 { F64(setting) / F64(farthest) }
