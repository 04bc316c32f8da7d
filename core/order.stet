// Finds the heaviest of some numbered slots, and the lowest of those that weigh the same. Most are
// light, and for those no call has a loop or a branch that depends on the other slots.

import ./ranking { Ranking }

const light_weights = 64
const light_slots = 1 << 18

pub data Entry { slot: Size, weight: Size }

// Each light weight has a set of slots, which is a tree of bits three levels deep. A bit is set if
// any of the 64 below it is. The trees are interleaved: word i of one is at 64 * i + weight.
pub type Order {
  weights: u64 = 0,
  roots: [u64; light_weights] = [0; light_weights],
  branches: List<u64> = [],
  leaves: List<u64> = [],

  // The latest of the heavy slots is left out of the ranking. A block that's written in order would
  // otherwise climb the whole tournament at every write.
  heavy_count: Size = 0,
  latest: Entry? = none,
  ranking: Ranking = Ranking.new(),
  heavy_slots: ProofOnly<SpecSet<Size>> = proof_only(SpecSet<Size>()),
}
  claim @leaves.size % 64 == 0 and @branches.size % 64 == 0 and @leaves.size <= 64 * @branches.size
  claim every weight in 0..64 { is_tree(@roots, @branches, @leaves, weight) }
  claim every weight in 0..64 { has_bit(@weights, weight) == (@roots[weight] != 0) }
  claim @heavy_count == @heavy_slots.size()
  claim every slot: Size {
    @heavy_slots.has(slot) == (@latest?.slot == slot or @ranking.weight(slot) > 0)
  }
  claim @latest is not some(entry) or (entry.weight > 0 and @ranking.weight(entry.slot) == 0)
  claim @latest is not some(entry) or not is_light(entry.slot, entry.weight)
  claim every slot: Size {
    @ranking.weight(slot) == 0 or @ranking.weight(slot) >= light_weights or slot >= light_slots
  }
  claim every slot: Size { @ranking.weight(slot) <= 1 << 56 }

// Word `row` of one level of a weight's tree.
spec fn word_at(level: [u64], row: Int, weight: Int) -> u64 { level.get(64 * row + weight) else 0 }

// Whether each bit of a weight's tree is set just if the word below it isn't empty.
spec fn is_tree(roots: [u64; 64], branches: [u64], leaves: [u64], weight: Int) -> Bool {
  0 <= weight < 64
    and (every row in 0..64 {
      has_bit(roots[weight], row) == (word_at(branches, row, weight) != 0)
    })
    and every row in 0..4096 {
      has_bit(word_at(branches, row / 64, weight), row % 64) == (word_at(leaves, row, weight) != 0)
    }
}

// Whether the slot is here, with this weight.
pub spec fn Order.has(self, slot: Size, weight: Size) -> Bool {
  opaque

  @has_light(slot, weight) or (weight > 0 and @heavy_weight(slot) == weight)
}

spec fn Order.has_light(self, slot: Size, weight: Size) -> Bool {
  is_light(slot, weight) and has_bit(word_at(@leaves, slot / 64, weight), slot % 64)
}

spec fn Order.heavy_weight(self, slot: Size) -> Int {
  if @latest is some(entry) and entry.slot == slot { entry.weight } else { @ranking.weight(slot) }
}

pub spec fn Order.lacks(self, slot: Size) -> Bool {
  every weight: Size { not @has(slot, weight) }
}

// Whether `found` is one of the heaviest slots here, or is none because there are none.
pub spec fn Order.is_heaviest(self, found: Entry?) -> Bool {
  (found is not some(entry) or @has(entry.slot, entry.weight)) and every slot: Size {
    every weight: Size {
      not @has(slot, weight) or (found is some(entry) and weight <= entry.weight)
    }
  }
}

pub fn Order.new() -> Order {
  claim every slot: Size { result.lacks(slot) }

  Order {}
}

pub fn Entry.is_before(self, other: Entry) -> Bool {
  @weight > other.weight or (@weight == other.weight and @slot < other.slot)
}

fn is_light(slot: Size, weight: Size) -> Bool { weight < light_weights and slot < light_slots }

pub inline fn Order.add(edit self, slot: Size, weight: Size) {
  proved require weight > 0 and @lacks(slot)
  claim every s: Size {
    every w: Size {
      @has(s, w) == ((s == slot and w == weight) or (old self).has(s, w))
    }
  }

  if not is_light(slot, weight) { return @add_heavy(slot, weight) }

  leaf = 64 * (slot / 64) + weight
  if leaf >= @leaves.size { @grow(slot) }
  @leaves[leaf] |= u64(1) << (slot % 64)
  @branches[64 * (slot / 4096) + weight] |= u64(1) << (slot / 64 % 64)
  @roots[weight] |= u64(1) << (slot / 4096)
  @weights |= u64(1) << weight
}

pub inline fn Order.remove(edit self, slot: Size, weight: Size) {
  proved require @has(slot, weight)
  claim every s: Size {
    every w: Size {
      @has(s, w) == (not (s == slot and w == weight) and (old self).has(s, w))
    }
  }

  if not is_light(slot, weight) { return @remove_heavy(slot) }

  var is_empty = flip(edit @leaves[64 * (slot / 64) + weight], slot % 64, true)
  is_empty = flip(edit @branches[64 * (slot / 4096) + weight], slot / 64 % 64, is_empty)
  is_empty = flip(edit @roots[weight], slot / 4096, is_empty)
  _ = flip(edit @weights, weight, is_empty)
}

// Changes a slot's weight from `before`.
pub inline fn Order.update(edit self, slot: Size, before: Size, weight: Size) {
  proved require every w: Size { @has(slot, w) == (w == before) }
  proved require weight > 0
  claim every s: Size {
    every w: Size {
      @has(s, w) == if s == slot { w == weight } else { (old self).has(s, w) }
    }
  }

  if not is_light(slot, before) and not is_light(slot, weight) {
    return @update_heavy(slot, weight)
  }

  @remove(slot, before)
  @add(slot, weight)
}

// Moves a slot down to one that isn't here.
pub inline fn Order.move(edit self, from: Size, to: Size, weight: Size) {
  require to < from
  proved require every w: Size { @has(from, w) == (w == weight) }
  proved require weight > 0 and @lacks(to)
  claim every s: Size {
    every w: Size {
      @has(s, w) == if s == to { w == weight } else { s != from and (old self).has(s, w) }
    }
  }

  if not is_light(from, weight) { return @move_heavy(from, to, weight) }

  prove @has(from, weight) and @has_light(from, weight)
  prove every w: Size {
    not @has(to, w) and not @has_light(to, w) and (w == 0 or @heavy_weight(to) != w)
  }

  var is_empty = flip(edit @leaves[64 * (from / 64) + weight], from % 64, true)
  is_empty = flip(edit @branches[64 * (from / 4096) + weight], from / 64 % 64, is_empty)
  _ = flip(edit @roots[weight], from / 4096, is_empty)

  // The bits are cleared as `remove` would, and then set as `add` would.
  prove every w in 0..64 { is_tree(@roots, @branches, @leaves, w) }
  @leaves[64 * (to / 64) + weight] |= u64(1) << (to % 64)
  @branches[64 * (to / 4096) + weight] |= u64(1) << (to / 64 % 64)
  @roots[weight] |= u64(1) << (to / 4096)
}

// Flips a bit if `should_flip`, and returns whether the word is empty.
inline fn flip(edit word: u64, bit: Int, should_flip: Bool) -> Bool {
  require 0 <= bit < 64
  claim every k in 0..64 {
    has_bit(word, k) == (has_bit(old word, k) != (should_flip and k == bit))
  }

  claim result == (word == 0)

  word ^= u64(Int(should_flip)) << bit
  word == 0
}

pub inline fn Order.first(self) -> Entry? {
  claim @is_heaviest(result)

  if @heavy_count > 0 { @first_with_heavy() } else { @first_light() }
}

inline fn Order.first_light(self) -> Entry? {
  claim result is not some(entry) or @has_light(entry.slot, entry.weight)
  claim every s: Size {
    every w: Size {
      not @has_light(s, w) or (result is some(entry) and w <= entry.weight)
    }
  }

  prove every s: Size {
    every w: Size { not @has_light(s, w) or has_bit(@weights, w) }
  } by {
    light_slot_shows(self, s, w)
  }

  if @weights == 0 { return none }

  weight = 63 - @weights.leading_zeros()
  prove every w in 0..64 { w <= weight or not has_bit(@weights, w) }
  branch = @roots[weight].trailing_zeros()
  leaf = 64 * branch + @branches[64 * branch + weight].trailing_zeros()
  Entry { slot: 64 * leaf + @leaves[64 * leaf + weight].trailing_zeros(), weight }
}

proof fn light_slot_shows(order: Order, slot: Size, weight: Size) {
  claim if order.has_light(slot, weight) { has_bit(order.weights, weight) }

  if order.has_light(slot, weight) {
    prove has_bit(word_at(order.branches, slot / 64 / 64, weight), slot / 64 % 64)
  }
}

fn Order.first_with_heavy(self) -> Entry? {
  claim @is_heaviest(result)

  earlier(earlier(@latest, heaviest_entry(@ranking)), @first_light())
}

pub fn heaviest_entry(ranking: Ranking) -> Entry? {
  ranking.heaviest().map(slot => Entry { slot, weight: ranking.weight(slot) })
}

pub fn earlier(a: Entry?, b: Entry?) -> Entry? {
  if b is some(second) and (a is not some(first) or second.is_before(first)) { b } else { a }
}

fn Order.add_heavy(edit self, slot: Size, weight: Size) {
  proved require weight > 0 and not is_light(slot, weight) and @heavy_weight(slot) == 0
  claim every s: Size {
    every w: Size {
      @has(s, w) == ((s == slot and w == weight) or (old self).has(s, w))
    }
  }

  if @latest is some(entry) { @ranking.set(entry.slot, entry.weight) }
  @latest = Entry { slot, weight }
  @heavy_count += 1
  @heavy_slots = proof_only(@heavy_slots.with_key(slot))
}

fn Order.remove_heavy(edit self, slot: Size) {
  proved require @heavy_weight(slot) > 0
  claim every s: Size {
    every w: Size {
      @has(s, w)
        == (not (s == slot and w == (old self).heavy_weight(slot)) and (old self).has(s, w))
    }
  }

  if @latest?.slot == slot { @latest = none } else { @ranking.set(slot, 0) }
  @heavy_count -= 1
  @heavy_slots = proof_only(@heavy_slots.without(slot))
}

fn Order.update_heavy(edit self, slot: Size, weight: Size) {
  proved require weight > 0 and not is_light(slot, weight) and @heavy_weight(slot) > 0

  if @latest?.slot == slot { @latest = Entry { slot, weight } } else { @ranking.set(slot, weight) }
}

fn Order.move_heavy(edit self, from: Size, to: Size, weight: Size) {
  proved require every w: Size { @has(from, w) == (w == weight) }
  proved require weight > 0 and not is_light(from, weight) and @lacks(to)
  claim every s: Size {
    every w: Size {
      @has(s, w) == if s == to { w == weight } else { s != from and (old self).has(s, w) }
    }
  }

  @remove_heavy(from)
  @add(to, weight)
}

fn Order.grow(edit self, slot: Size) {
  @leaves.grow_to(64 * (slot / 64 + 1), 0)
  @branches.grow_to(64 * (slot / 4096 + 1), 0)
}
