import random

fn with_blocks(limit: Size, blocks: [Size]) -> Copies {
  var copies = Copies.new(limit)
  for block in blocks { copies.set(block, "abcd") }
  copies
}

test "the copy that has gone longest unused goes first, and replacing one isn't a use" {
  var copies = with_blocks(3, [5, 1, 3])
  copies.begin_use(5, 6)
  copies.end_use()
  copies.set(1, "wxyz")
  expect copies.get(1) == "wxyz".bytes
  copies.set(7, "abcd")
  expect copies.blocks() == [3, 5, 7]
}

test "blocks in use don't push each other out, and are then used in rising order" {
  var copies = with_blocks(2, [3, 9])
  copies.begin_use(2, 4)
  copies.set(2, "abcd")
  copies.end_use()
  expect copies.blocks() == [2, 3]
  copies.set(9, "abcd")
  expect copies.blocks() == [3, 9]
}

test "another block pushes out one that's in use only if they all are" {
  var copies = with_blocks(2, [3, 2])
  copies.begin_use(2, 4)
  copies.set(8, "abcd")
  expect copies.blocks() == [3, 8]
  copies.set(9, "abcd")
  expect copies.blocks() == [3, 9]
}

test "more blocks than the limit are never in use" {
  var copies = with_blocks(2, [1, 9])
  copies.begin_use(0, 3)
  expect not copies.is_in_use(1)
  copies.end_use()
  copies.set(5, "abcd")
  expect copies.blocks() == [5, 9]
}

test "a truncation leaves zeros, or makes room" {
  var copies = with_blocks(3, [1, 9, 2])
  expect copies.blocks_in(2, each(3, 9)) == [2]
  copies.truncate(1, 1)
  copies.truncate(2, 0)
  copies.set(0, "abcd")
  expect copies.blocks() == [0, 1, 9] and copies.get(1) == "a\0\0\0".bytes
}

test "the largest limit takes no memory in advance, and the largest range takes no time" {
  var copies = with_blocks(1 << 56, [1])
  copies.begin_use(0, 1 << 56)
  copies.end_use()
  expect copies.blocks() == [1]
}

// The list has the kept blocks, with the one that was used last at the end.
test "copies are pushed out as a list says, whatever ranges are used" (seed: u64) {
  var rng = random.new(seed), used = List<Size>()
  limit = rng.between(1, 40)
  var copies = Copies.new(limit)
  for _ in 0..200 {
    first = rng.below(60)
    end = first + rng.below([1, 3, limit + 1][rng.below(3)]).clamp(0, limit)
    copies.begin_use(first, end)
    for _ in 0..rng.below(6) {
      block = if rng.chance(0.5) { first + rng.below(end - first + 1) } else { rng.below(80) }
      copies.set(block, "abcd")
      if used.has(block) { continue }
      if used.size == limit {
        oldest = used.first_where(other => not (first <= other < end)) else used.min()
        used.retain(other => other != oldest)
      }

      used.push(block)
      expect copies.blocks() == used.sorted()
    }

    copies.end_use()
    used = used.filter(block => not (first <= block < end))
      + used.filter(block => first <= block < end).sorted()
    if rng.chance(0.2) {
      cut = rng.below(80)
      copies.truncate(cut, 0)
      used.retain(block => block != cut)
    }
  }
}

test "ranges that have no copies take no memory" {
  var copies = with_blocks(100, [0, 1])
  for first in 0..10_000 by 10 {
    copies.begin_use(first, first + 10)
    copies.end_use()
  }

  expect copies.uses.run_count() == 2
}

test "a long run is skipped at once, until a block loses its copy, is stored or is cut" {
  var copies = with_blocks(10, [5, 0, 1, 2, 3, 4, 6, 7, 8, 9])
  expect copies.skip(0, 99, block => block < 20) == 20
  expect copies.skip(0, 1, _ => false) == 20

  copies.note_stored(3, "wxyz")
  copies.note_stored(15, "wxyz")
  expect copies.skip(0, 1, _ => false) == 15 and copies.get(3) == "wxyz".bytes
  copies.cut(50, 80, 4)
  expect copies.skip(0, 1, _ => false) == 12
  copies.set(11, "abcd")
  expect copies.skip(0, 1, _ => false) == 5
}
