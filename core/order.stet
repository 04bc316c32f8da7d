// Finds the heaviest of some numbered slots, and the lowest of those that weigh the same. Most are
// light, and for those no call has a loop or a branch that depends on the other slots.

import ./ranking { Ranking }

const light_weights = 64
const light_slots = 1 << 18

pub data Entry { slot: Size, weight: Size }

// Each light weight has a set of slots, which is a tree of bits three levels deep. A bit is set if
// any of the 64 below it is. The trees are interleaved: word i of one is at 64 * i + weight.
pub type Order {
  weights: u64 = 0,
  roots: [u64; light_weights] = [0; light_weights],
  branches: List<u64> = [],
  leaves: List<u64> = [],

  // The latest of the heavy slots is kept out of the ranking. A block that's written in order would
  // otherwise climb the whole tournament at every write.
  heavy_count: Size = 0,
  latest: Entry? = none,
  ranking: Ranking = Ranking.new(),
}

pub fn Order.new() -> Order { Order {} }

pub fn Entry.is_before(self, other: Entry) -> Bool {
  @weight > other.weight or (@weight == other.weight and @slot < other.slot)
}

fn is_light(slot: Size, weight: Size) -> Bool { weight < light_weights and slot < light_slots }

// The slot mustn't be here already, and has to weigh something.
pub inline fn Order.add(edit self, slot: Size, weight: Size) {
  if not is_light(slot, weight) { return @add_heavy(slot, weight) }

  leaf = 64 * (slot / 64) + weight
  if leaf >= @leaves.size { @grow(slot) }
  @leaves[leaf] |= u64(1) << (slot % 64)
  @branches[64 * (slot / 4096) + weight] |= u64(1) << (slot / 64 % 64)
  @roots[weight] |= u64(1) << (slot / 4096)
  @weights |= u64(1) << weight
}

// `weight` has to be the one that the slot was added with.
pub inline fn Order.remove(edit self, slot: Size, weight: Size) {
  if not is_light(slot, weight) { return @remove_heavy(slot) }

  var is_empty = flip(edit @leaves[64 * (slot / 64) + weight], slot % 64, true)
  is_empty = flip(edit @branches[64 * (slot / 4096) + weight], slot / 64 % 64, is_empty)
  is_empty = flip(edit @roots[weight], slot / 4096, is_empty)
  _ = flip(edit @weights, weight, is_empty)
}

// Changes a slot's weight from `before`.
pub inline fn Order.update(edit self, slot: Size, before: Size, weight: Size) {
  if not is_light(slot, before) and not is_light(slot, weight) {
    return @update_heavy(slot, weight)
  }

  @remove(slot, before)
  @add(slot, weight)
}

// Moves a slot down to one that isn't here.
pub inline fn Order.move(edit self, from: Size, to: Size, weight: Size) {
  require to < from

  if not is_light(from, weight) { return @move_heavy(from, to, weight) }

  var is_empty = flip(edit @leaves[64 * (from / 64) + weight], from % 64, true)
  is_empty = flip(edit @branches[64 * (from / 4096) + weight], from / 64 % 64, is_empty)
  _ = flip(edit @roots[weight], from / 4096, is_empty)
  @leaves[64 * (to / 64) + weight] |= u64(1) << (to % 64)
  @branches[64 * (to / 4096) + weight] |= u64(1) << (to / 64 % 64)
  @roots[weight] |= u64(1) << (to / 4096)
}

// Flips a bit if `should_flip`, and returns whether the word is empty.
inline fn flip(edit word: u64, bit: Int, should_flip: Bool) -> Bool {
  word ^= u64(Int(should_flip)) << bit
  word == 0
}

pub inline fn Order.first(self) -> Entry? {
  if @heavy_count > 0 { @first_with_heavy() } else { @first_light() }
}

inline fn Order.first_light(self) -> Entry? {
  if @weights == 0 { return none }

  weight = 63 - @weights.leading_zeros()
  branch = @roots[weight].trailing_zeros()
  leaf = 64 * branch + @branches[64 * branch + weight].trailing_zeros()
  Entry { slot: 64 * leaf + @leaves[64 * leaf + weight].trailing_zeros(), weight }
}

fn Order.first_with_heavy(self) -> Entry? {
  ranked = @ranking.heaviest().map(slot => Entry { slot, weight: @ranking.weight(slot) })
  earlier(earlier(@latest, ranked), @first_light())
}

pub fn earlier(a: Entry?, b: Entry?) -> Entry? {
  if b is some(second) and (a is not some(first) or second.is_before(first)) { b } else { a }
}

fn Order.add_heavy(edit self, slot: Size, weight: Size) {
  if @latest is some(entry) { @ranking.set(entry.slot, entry.weight) }
  @latest = Entry { slot, weight }
  @heavy_count += 1
}

fn Order.remove_heavy(edit self, slot: Size) {
  if @latest?.slot == slot { @latest = none } else { @ranking.set(slot, 0) }
  @heavy_count -= 1
}

fn Order.update_heavy(edit self, slot: Size, weight: Size) {
  if @latest?.slot == slot { @latest = Entry { slot, weight } } else { @ranking.set(slot, weight) }
}

fn Order.move_heavy(edit self, from: Size, to: Size, weight: Size) {
  @remove_heavy(from)
  @add(to, weight)
}

fn Order.grow(edit self, slot: Size) {
  @leaves.grow_to(64 * (slot / 64 + 1), 0)
  @branches.grow_to(64 * (slot / 4096 + 1), 0)
}
