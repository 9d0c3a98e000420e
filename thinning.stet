// Chooses which of a probe's categories go on, when there are more of them than the width. This is
// the resampling of Fearnhead and Clifford (2003), in whole numbers so that no weight is lost.
import big { Integer }
import ./dice { Dice }
import ./positive { Positive }
import ./spread { sum_of }

// The category at this position goes on, and now stands for `weight` nodes.
pub data Survivor { at: Size, weight: Integer }

// Chooses `width` different categories by their weights, which are positive and come heaviest
// first. The survivors have all of the weight, and on average each category keeps its own.
pub fn thin(weights: [Integer], width: Positive, edit dice: any Dice) -> List<Survivor> {
  require weights.size > width

  claim result.size == width
  claim result.sum(survivor => survivor.weight.value()) == weights.sum(weight => weight.value())

  // A category with at least an even share of what's left is sure of a place.
  var survivors = List<Survivor>(), at = 0, rest = sum_of(weights)
  while weights[at].mul_int(width - at).compare(rest) >= 0 {
    invariant survivors.sum(survivor => survivor.weight.value()) + rest.value()
      == weights.sum(weight => weight.value())

    survivors.push(Survivor { at, weight: weights[at] })
    rest = rest.sub(weights[at])
    at += 1
  }

  // The others lie end to end, each `places` times as long as its weight, under a row of points
  // that are `rest` apart. So there's a point for each place, and no category is under two.
  places = width - at
  var point = dice.pick_large(rest), end = weights[at].mul_int(places)
  shares = split_evenly(rest, places, edit dice)
  for place, share in shares {
    invariant survivors.sum(survivor => survivor.weight.value())
        + shares[place..].sum(later => later.value())
      == weights.sum(weight => weight.value())

    while point.compare(end) >= 0 {
      at += 1
      end = end.add(weights[at].mul_int(places))
    }

    survivors.push(Survivor { at, weight: share })
    point = point.add(rest)
  }

  survivors
}

// Any of the shares is as likely as another to be rounded up, so each averages `total / count`.
fn split_evenly(total: Integer, count: Positive, edit dice: any Dice) -> List<Integer> {
  claim result.size == count and result.sum(share => share.value()) == total.value()

  even = total.div_rem_floor(Integer.from_int(count)) else panic("the count is positive")
  spare = even.remainder.to_int() else panic("it's less than the count")
  var shares = List<Integer>(), carry = dice.pick(count)
  spec first_carry = carry
  for done in 0..count {
    invariant shares.size == done and 0 <= carry < count
    invariant shares.sum(share => share.value()) * count + carry
      == first_carry + done * total.value()

    carry += spare
    shares.push(even.quotient.add_int(carry / count))
    carry %= count
  }

  shares
}
