type Slot = Int where 0 <= it < 40
type Weight = Int where 0 <= it < 10
type Step = set(Slot, Weight) | clear_heaviest

test "an empty ranking has no heaviest slot" { expect Ranking.new().heaviest() is none }

test "a ranking agrees with a search of every slot" (steps: List<Step>) {
  var ranking = Ranking.new(), model = List.filled(40, 0)
  for step in steps {
    match step {
      :set(slot, weight) => {
        ranking.set(slot, weight)
        model[slot] = weight
      }
      :clear_heaviest => if ranking.heaviest() is some(slot) {
        ranking.set(slot, 0)
        model[slot] = 0
      }
    }

    expect List.filled_by(40, slot => ranking.weight(slot)) == model
    expect ranking.heaviest() == model.find_where(weight => weight > 0 and weight == model.max())
  }
}
