// Everything that a person chooses.
import ./rules/emblem { Shape }

// Every animal has this many optional circles.
pub const simplest = 7

// How many optional circles are removed.
pub type Simplicity = Int where 0 <= it <= simplest

pub data Design { shape: Shape = Shape {}, simplicity: Simplicity = 0 }
