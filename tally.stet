// Sums of nodes, solutions and cost. They're big integers, since the trees worth estimating outgrow
// an Int, and a float would stop counting exactly at 2^53.
import big { Integer }

// What it costs to visit one node, in any unit that the caller likes.
pub type Cost = Int where it >= 0

pub data Tally { nodes: Integer, solutions: Integer, cost: Integer }

pub type Measure = nodes | solutions | cost

pub fn Tally.zero() -> Tally {
  zero = Integer.from_int(0)
  Tally { nodes: zero, solutions: zero, cost: zero }
}

pub fn Tally.get(self, measure: Measure) -> Integer {
  match measure {
    :nodes => @nodes
    :solutions => @solutions
    :cost => @cost
  }
}

// Counts one node as `weight` nodes like it.
internal fn Tally.count(edit self, is_solution: Bool, cost: Cost, weight: Integer) {
  @nodes = @nodes.add(weight)
  if is_solution { @solutions = @solutions.add(weight) }
  @cost = @cost.add(weight.mul_int(cost))
}

internal fn Tally.plus(self, other: Tally) -> Tally {
  claim every measure: Measure {
    result.get(measure).value() == @get(measure).value() + other.get(measure).value()
  }

  Tally {
    nodes: @nodes.add(other.nodes),
    solutions: @solutions.add(other.solutions),
    cost: @cost.add(other.cost),
  }
}

pub spec fn added(tallies: [Tally], measure: Measure) -> Int {
  tallies.sum(tally => tally.get(measure).value())
}

pub fn total_of(tallies: [Tally]) -> Tally {
  claim every measure: Measure { result.get(measure).value() == added(tallies, measure) }

  var total = Tally.zero()
  for tally in tallies { total = total.plus(tally) }
  total
}
