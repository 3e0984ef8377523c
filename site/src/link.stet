// The address holds the whole design, so that it can be reloaded, bookmarked or sent to the club.
import ./animals/animal { Animal, Setting }
import ./design { Design, Ink, Simplicity, longest_name }
import ./rules/shape { RadiusLimit, Shape }

pub fn link_to(design: Design) -> Href {
  (shape, pose) = (design.shape, design.shape.pose)
  facing = if shape.faces_right { "right" } else { "left" }
  var link: Href = "?animal={shape.animal.name}&a={pose[0]}&b={pose[1]}&c={pose[2]}&plump={shape.plumpness}&simple={design.simplicity}&radii={shape.most_radii}&facing={facing}&ink={design.ink.name}&club={design.club}"
  if not shape.kept.is_empty() {
    link = "{link}&keep={shape.kept.map(name => in_link(name)).join(",")}"
  }

  if design.has_ball { "{link}&ball=yes" } else { link }
}

// A link may have been cut short or edited by hand. Whatever can't be read gets its usual value.
pub fn read_link(query: fn(Str) -> Text?) -> Design {
  usual = Design {}
  shape = Shape {
    animal: Animal.from_name(query("animal") else "") else usual.shape.animal,
    pose: [setting(query("a")), setting(query("b")), setting(query("c"))],
    plumpness: setting(query("plump")),
    most_radii: RadiusLimit.of(number(query("radii"))) else usual.shape.most_radii,
    faces_right: query("facing") == "right",
  }

  var design = Design {
    shape,
    simplicity: Simplicity.of(number(query("simple"))) else usual.simplicity,
    has_ball: query("ball") == "yes",
    ink: Ink.from_name(query("ink") else "") else usual.ink,
    club: shortened(query("club") else ""),
  }

  listed = query("keep") else ""
  names = listed.split(',').list()
  design.keep_only(shape.animal.features().filter(feature => names.has(in_link(feature))))
  design
}

fn in_link(feature: Str) -> Text { feature.lower_ascii().replace(" ", "-") }

fn shortened(name: Str) -> Text {
  var start = ""
  for letter in name.chars {
    if start.char_count() == longest_name { break }
    start.push_char(letter)
  }

  start
}

fn number(text: Text?) -> Int { text?.to_int() else 0 }
fn setting(text: Text?) -> Setting { Setting.of(number(text)) else 0 }
