// Small trees for tests, and their true sizes, which are worked out without the package's code.
import big { Integer }
import random
import ./sizeup { OpenEstimate, Options, Outcome, Positive, ProbeCount, Report, Target }
import ./tally { Cost, Tally }

pub type Few = Int where 1 <= it <= 12
pub type Color = red | green | blue

// With three colors, these are the widths that can make a difference.
pub const color_widths: [Positive?; 3] = [none, 1, 2]

// One generated node. `parent` picks one of the nodes before it.
pub data Sprout { parent: u8, is_solution: Bool, cost: u8, color: Color }

// A node is a position in these lists, and the root is 0.
pub data Model { sprouts: List<Sprout>, parents: List<Int>, depths: List<Int> }

pub fn Model.new(descendants: [Sprout]) -> Model {
  root = Sprout { parent: 0, is_solution: false, cost: 3, color: :red }
  var model = Model { sprouts: [root], parents: [-1], depths: [0] }
  for sprout in descendants {
    parent = Int(sprout.parent) % model.sprouts.size
    model.sprouts.push(sprout)
    model.parents.push(parent)
    model.depths.push(model.depths[parent] + 1)
  }

  model
}

pub fn Model.size(self) -> Int { @sprouts.size }
pub fn Model.nodes(self) -> List<Int> { List.filled_by(@sprouts.size, node => node) }
pub fn Model.children(self, node: Int) -> List<Int> { @nodes().filter(n => @parents[n] == node) }
pub fn Model.nodes_at(self, depth: Int) -> List<Int> { @nodes().filter(n => @depths[n] == depth) }
pub fn Model.height(self) -> Int { @depths.max() else panic("there's always a root") }

pub fn Model.is_solution(self, node: Int) -> Bool { @sprouts[node].is_solution }
pub fn Model.cost(self, node: Int) -> Cost { @sprouts[node].cost }

pub fn Model.tally(self, nodes: [Int]) -> Tally {
  solutions = nodes.count(node => @sprouts[node].is_solution)
  tally_of(nodes.size, solutions, nodes.sum(node => Int(@sprouts[node].cost)))
}

// Runs the package on this tree. Nothing above depends on it.
pub fn Model.estimate(self, options: Options, seed: Int) -> Report {
  var rng = random.new(seed)
  @estimate_with(options, edit rng)
}

pub fn Model.estimate_with(self, options: Options, edit rng: random.Rng) -> Report {
  sizeup.estimate(
    0,
    node => @children(node),
    edit rng,
    is_solution: node => @is_solution(node),
    cost: node => @cost(node),
    category: node => @sprouts[node].color,
    options,
  )
}

pub fn Model.open(self, options: Options) -> OpenEstimate<Int, Color> {
  sizeup.open(
    0,
    node => @children(node),
    is_solution: node => @is_solution(node),
    cost: node => @cost(node),
    category: node => @sprouts[node].color,
    options,
  )
}

pub fn Model.add_probes(
  self,
  edit opened: OpenEstimate<Int, Color>,
  count: ProbeCount,
  edit rng: random.Rng,
) {
  opened.add_probes(
    count,
    node => @children(node),
    edit rng,
    is_solution: node => @is_solution(node),
    cost: node => @cost(node),
    category: node => @sprouts[node].color,
  )
}

pub fn Model.reach(
  self,
  edit opened: OpenEstimate<Int, Color>,
  target: Target,
  edit rng: random.Rng,
) -> Outcome {
  opened.reach(
    target,
    node => @children(node),
    edit rng,
    is_solution: node => @is_solution(node),
    cost: node => @cost(node),
    category: node => @sprouts[node].color,
  )
}

pub fn tally_of(nodes: Int, solutions: Int, cost: Int) -> Tally {
  Tally {
    nodes: Integer.from_int(nodes),
    solutions: Integer.from_int(solutions),
    cost: Integer.from_int(cost),
  }
}
