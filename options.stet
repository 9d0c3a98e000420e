// How much of a tree is counted, and how it's probed.
import ./positive { Positive }

pub data Options {
  // A tree of up to this many nodes is counted exactly, however deep it is.
  exact_budget: Positive = 10_000,

  // How many probes `estimate` sends down a larger tree, and how many a trial starts with.
  probes: Positive = 1000,

  // The deepest depth that's estimated, where the root's is 0. It ends a probe of an endless tree.
  depth_limit: Size = 1000,

  // The most nodes whose children one probe may list at any one depth. None means no limit. A probe
  // with more categories than this favors those that stand for the most nodes.
  width: Positive? = none,
}
