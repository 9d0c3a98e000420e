// Lets a test go through every outcome of some random choices.
import big { Integer }
import ./dice { Dice }
import ./positive { Positive }

// Dice that give each possible series of outcomes in turn, like an odometer. The probability of the
// current series is `numerator / denominator`.
pub type Odometer { rolls: List<Roll> = [], at: Size = 0, numerator: Int = 1, denominator: Int = 1 }
data Roll { outcome: Int, count: Int }

pub Odometer is Dice {
  fn pick(edit self, count: Positive) -> Int {
    @denominator *= count
    @roll(count)
  }

  fn pick_large(edit self, count: Integer) -> Integer { Integer.from_int(@pick(small(count))) }

  fn wins(edit self, part: Integer, whole: Integer) -> Bool {
    has_won = @roll(2) == 0
    @numerator *= small(if has_won { part } else { whole.sub(part) })
    @denominator *= small(whole)
    has_won
  }
}

fn Odometer.roll(edit self, count: Int) -> Int {
  if @at == @rolls.size { @rolls.push(Roll { outcome: 0, count }) }
  @at += 1
  @rolls[@at - 1].outcome
}

pub fn Odometer.new() -> Odometer { Odometer {} }
pub fn Odometer.chance(self) -> F64 { F64(@numerator) / F64(@denominator) }

// Returns false once every series has been given.
pub fn Odometer.advance(edit self) -> Bool {
  while @rolls.pop() is some(roll) {
    if roll.outcome + 1 < roll.count {
      self = Odometer { rolls: @rolls + [Roll { ..roll, outcome: roll.outcome + 1 }] }
      return true
    }
  }

  false
}

pub fn small(n: Integer) -> Int { n.to_int() else panic("these trees are small") }
