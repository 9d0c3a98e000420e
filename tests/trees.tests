// Trees that several files of tests use, and ways to see which of their children were listed.
import random
import sizeup { Cost, Options, Report }
import tasks

// The README's search for sets that add up to 1,000.
pub data Choice { last: Int = 0, sum: Int = 0 }

pub fn next_choices(choice: Choice) -> List<Choice> {
  last = choice.last + 1
  if last > 100 or choice.sum + last > 1000 { return [] }
  [Choice { last, sum: choice.sum }, Choice { last, sum: choice.sum + last }]
}

pub fn is_found(choice: Choice) -> Bool { choice.sum == 1000 }
pub fn nanoseconds(_choice: Choice) -> Cost { 20 }
pub fn band(choice: Choice) -> Int { choice.sum / 25 }

// Estimates that search with the README's seed.
pub fn estimate_sets(category: fn(Choice) -> Int, options: Options) -> Report {
  var rng = random.new(1)
  sizeup.estimate(Choice {}, next_choices, edit rng, is_found, nanoseconds, category, options)
}

// Its root is 1.
pub fn endless_binary_tree(n: Int) -> List<Int> { [2 * n, 2 * n + 1] }

pub data Canceled {}

// Records each node whose children it's asked for. It fails at listing number `fails_at` alone.
pub data Lister { tree: fn(Int) -> List<Int>, fails_at: Int? = none, listings: List<Int> = [] }

pub fn Lister.children(edit self, node: Int) -> List<Int> {
  @listings.push(node)
  if @listings.size == @fails_at { fail Canceled {} }
  @tree(node)
}

// Says whether the call panics. Give it `cancel` for children, so that it fails if it lists any.
pub fn is_refused(call: concurrent fn() fails Canceled) -> Bool {
  tasks.isolated(() => call()) catch e { return e is tasks.StopReport(_) }
  false
}

pub fn cancel(_node: Int) -> List<Int> fails Canceled { fail Canceled {} }
