// Which way the player is leaning the pupil.
pub table Lean | sign: F64 {
  left         | -1.0
  upright      | 0.0
  right        | 1.0
}
