// What the tests of the tree and the pool share: a plain scan, and random axes to try it on.
import ./axes { Axis, Demand }
import ./dice { Dice }

// The plain version, which tests every household.
pub fn suitable_for(axes: [Axis], is_free: [Bool], household: Int) -> List<Int> {
  List.filled_by(is_free.size, other => other).filter(other => {
    is_free[other] and axes.all(axis => match axis.demand {
      :within(limit) => (axis.values[household] - axis.values[other]).abs() <= limit
      :different => axis.values[household] != axis.values[other]
    })
  })
}

pub fn few_axes(size: Size, edit dice: Dice) -> List<Axis> {
  List.filled_by(1 + dice.below(4), _ => {
    spread = [1, 2, 5, 40, 300][dice.below(5)]
    demands: List<Demand> = [:different, :within(0), :within(3), :within(Int.max_value())]
    Axis { values: List.filled_by(size, _ => dice.below(spread)), demand: demands[dice.below(4)] }
  })
}
