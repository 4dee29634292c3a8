// What there is in a sky: stars to hop by, and targets to hop to.
import ./sphere { Vector }

// A larger magnitude is fainter. Most stars have no name.
pub data Star { id: Int, at: Vector, magnitude: F64, name: Text = "" }

pub table Kind | label: Str {
  galaxy       | "Galaxy"
  nebula       | "Nebula"
  planetary    | "Planetary nebula"
  globular     | "Globular cluster"
  cluster      | "Open cluster"
  other        | "Object"
}

// The size is in arcminutes. No two targets in a sky have the same name.
pub data Target { key name: Text, kind: Kind, at: Vector, magnitude: F64?, size: F64? }
