import random
import ./step_model { plain_steps }

test "a part comes off before one that it covers, however little it hides" {
  expect number_steps([90, 1], [[], [0]]) == [2, 1]
}

test "of parts that are free, the one that hides most goes first, or else the one given first" {
  expect number_steps([5, 7, 5, 7], [[], [], [], []]) == [3, 1, 4, 2]
  expect number_steps([], []).is_empty()
}

test "a ring shares a step, and goes by its largest part and not by its total" {
  expect number_steps([4, 4, 4, 5, 9], [[1], [2], [0, 4], [], []]) == [2, 2, 2, 1, 3]
}

test "two rings that tie go by the parts that hide the most, and not by their first parts" {
  expect number_steps([1, 6, 1, 6], [[3], [2], [1], [0]]) == [2, 1, 1, 2]
}

test "a chain or a ring may be of any length" {
  size = 50_000
  var covered = List.filled_by<List<u32>>(size, part => [u32((part + 1) % size)])
  expect number_steps(List.filled(size, 1), covered).all(step => step == 1)
  covered[size - 1] = []
  expect number_steps(List.filled(size, 1), covered) == List.filled_by(size, part => part + 1)
}

test "the order agrees with the plain one" (seed: u32) {
  var rng = random.new(seed)
  size = 1 + rng.below(12)
  hidden = List.filled_by(size, _ => 1 + rng.below(4))
  covered = List.filled_by(size, _ => List.filled_by(rng.below(3), _ => u32(rng.below(size))))
  covers = covered.map(under => List.filled_by(size, part => under.has(u32(part))))
  expect number_steps(hidden, covered) == plain_steps(hidden, covers)
}
