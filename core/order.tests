// These are on each side of every boundary between the words and the levels.
const slots = [0, 1, 63, 64, 65, 4095, 4096, 4160, 9000, light_slots - 1, light_slots]
const weights = [1, 9, 10, light_weights - 1, light_weights, 70, 1 << 40]

type SlotPick = Int where 0 <= it < 11
type WeightPick = Int where 0 <= it < 7
type Step = set(SlotPick, WeightPick) | remove(SlotPick) | move(SlotPick, SlotPick) | remove_first

test "an order agrees with a search of every slot" (steps: List<Step>) {
  var order = Order.new(), model = Map<Size, Size>()
  for step in steps {
    slot = match step {
      :set(pick, _) | :remove(pick) | :move(pick, _) => slots[pick]
      :remove_first => order.first()?.slot else continue
    }

    if model.swap_remove(slot) is some(weight) {
      if step is :move(_, to) and slots[to] < slot and not model.has(slots[to]) {
        order.move(slot, slots[to], weight)
        model[slots[to]] = weight
      } else if step is :set(_, pick) {
        order.update(slot, weight, weights[pick])
      } else {
        order.remove(slot, weight)
      }
    } else if step is :set(_, pick) {
      order.add(slot, weights[pick])
    }

    if step is :set(_, pick) { model[slot] = weights[pick] }

    entries = model.map((key, weight) => Entry { slot: key, weight })
    expect order.first() == entries.sorted_by(entry => (-entry.weight, entry.slot)).first()
  }
}
