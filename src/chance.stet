// Draws that decide secrets. They use the Random port, since a seeded generator can be predicted
// from what it has already given.

pub fn pick<T: Copy + Equal>(items: [T]) -> T {
  require not items.is_empty()
  claim items.has(result)

  items[Random.below(items.size)]
}

// Returns `count` of the items, in a random order.
pub fn sample<T: Copy + Equal>(take items: List<T>, count: Size) -> List<T> {
  require count <= items.size
  claim result.size == count and every item in result { (old items).has(item) }
  claim if (old items).all_distinct(it => it) { result.all_distinct(it => it) }

  var drawn = List<T>()
  for _ in 0..count {
    invariant if (old items).all_distinct(it => it) {
      items.all_distinct(it => it)
        and drawn.all_distinct(it => it)
        and every item in drawn { not items.has(item) }
    }

    drawn.push(items.swap_remove(Random.below(items.size)))
  }

  drawn
}

pub fn one_in(odds: Int) -> Bool { Random.below(odds) == 0 }
