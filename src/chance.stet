// Draws that decide secrets. They use the Random port, since a seeded generator can be predicted
// from what it has already given.

pub fn pick<T: Copy>(items: [T]) -> T {
  require not items.is_empty()

  items[Random.below(items.size)]
}

// Returns `count` of the items, in a random order.
pub fn sample<T: Copy>(take items: List<T>, count: Size) -> List<T> {
  require count <= items.size

  var drawn = List<T>()
  for _ in 0..count { drawn.push(items.swap_remove(Random.below(items.size))) }
  drawn
}

pub fn one_in(odds: Int) -> Bool { Random.below(odds) == 0 }
