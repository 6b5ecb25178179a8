// Finds where a draftsman would draw a line on one part: along its creases, and where it passes in
// front of itself.
import ./figure { Normal, normal_length }

pub data Sample { nearness: F32, normal: Normal }

// Faces that meet at more than about 35 degrees make a crease.
const crease_dot = normal_length * normal_length * 4 / 5

// A step in depth of more than this many pixels' widths makes a line.
const least_step = F32(4)

// The three samples are next to each other in a row or a column, and all on the same part.
pub fn is_line(before: Sample, here: Sample, after: Sample, focal_length: F32) -> Bool {
  // A plane's nearness changes evenly, however steep it is, so this is zero on one. It's positive
  // on the nearer side of a step.
  bulge = 2.0 * here.nearness - before.nearness - after.nearness
  bulge * focal_length > least_step * here.nearness or dot(here.normal, after.normal) < crease_dot
}

pub fn dot(a: Normal, b: Normal) -> Int { Int(a.x) * b.x + Int(a.y) * b.y + Int(a.z) * b.z }
