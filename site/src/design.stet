// Everything that a person chooses.
import unicode
import ./rules/ball { ball_for, with_ball }
import ./rules/emblem { Emblem }
import ./rules/shape { Shape }
import ./rules/simplifying { Version }
import ./rules/tiny { left_out_of_tiny }

// A longer name would be too small to read on a badge.
pub const longest_name = 40

// Every animal has this many features.
pub const simplest = 7

// How many features are removed.
pub type Simplicity = Int where 0 <= it <= simplest

pub table Ink | label: Str | color: Literal {
  coral       | "Coral"    | "#d63a56"
  rust        | "Rust"     | "#c24e14"
  ochre       | "Ochre"    | "#996a0c"
  pine        | "Pine"     | "#22705a"
  sea         | "Sea"      | "#1e5c99"
  plum        | "Plum"     | "#75387f"
  black       | "Black"    | "#1b1b1f"
}

pub data Design {
  shape: Shape = Shape {},
  simplicity: Simplicity = 0,
  has_ball: Bool = false,
  ink: Ink = :coral,
  club: Text = "",
}

pub type Slider = pose(joint: Int) | plumpness | simplicity | radii

pub const sliders: List<Slider> = [:pose(0), :pose(1), :pose(2), :plumpness, :simplicity, :radii]

pub fn Design.position(self, slider: Slider) -> Int {
  match slider {
    :pose(joint) => @shape.pose[joint]
    :plumpness => @shape.plumpness
    :simplicity => @simplicity
    :radii => @shape.most_radii
  }
}

pub fn Design.slide(edit self, slider: Slider, position: Int) {
  match slider {
    :pose(joint) => @shape.pose[joint] = position
    :plumpness => @shape.plumpness = position
    :simplicity => @simplicity = position
    :radii => @shape.most_radii = position
  }
}

// The mark with this many of its features removed, and with the ball if that's on.
pub fn Design.version(self, emblem: Emblem, removed: Int) -> Version {
  spec alone = emblem.simplified(removed)
  claim if not @has_ball { identical(result, alone) }
  claim if @has_ball {
    identical(result.mark.outlines, alone.mark.outlines + [[ball_for(emblem, @shape.faces_right)]])
      and identical(result.mark.corners, alone.mark.corners)
  }

  animal = emblem.simplified(removed)
  if not @has_ball { return animal }

  // Simplifying leaves an animal's foremost point alone, so the ball is always well clear.
  ball = ball_for(emblem, @shape.faces_right)
  with_ball(animal, ball, @shape.most_radii) else panic("the ball touches the animal")
}

// How far Simplicity goes, which is a step for each feature that isn't kept.
pub fn Design.last_step(self) -> Int { simplest - @shape.kept.size }

// Keeps those of these features that the animal has, and no others.
pub fn Design.keep_only(edit self, take wanted: List<Text>) {
  claim every name: Text {
    @shape.kept.has(name) == (wanted.has(name) and @shape.animal.features().has(name))
  }

  claim @simplicity == min(old @simplicity, @last_step())
  claim identical(self, Design {
    ..old self,
    shape: Shape { ..old @shape, kept: @shape.kept },
    simplicity: @simplicity,
  })

  @shape.kept = @shape.animal.features().filter(feature => wanted.has(feature))
  @simplicity = min(@simplicity, @last_step())
}

// What to say wherever the tiny mark is shown, if it lacks a kept feature.
pub fn Design.tiny_notice(self) -> Text? {
  left_out = left_out_of_tiny(@shape)
  if left_out.is_empty() { none } else { "The tiny mark leaves out {left_out.join(" and ")}." }
}

// The club's name, or one to be going on with.
pub fn Design.title(self) -> Text {
  // These can be pasted in, and would make an SVG file unreadable.
  var printable = ""
  for letter in @club.chars {
    printable.push_char(
      if letter < ' ' or letter is '\u{fffe}' | '\u{ffff}' { ' ' } else { letter }
    )
  }

  name = unicode.trim(printable)
  if name.is_empty() { "The {@shape.animal.label} Club" } else { name }
}
