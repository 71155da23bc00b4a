// The meaning of a formula on a run that ends in a loop, worked out with no automaton.
import ./formula { Formula }

// The shape of a run whose positions are 0..size, and which goes back to `loop_start` after the
// last.
pub data Lasso { size: Size, loop_start: Size } where loop_start < size

fn Lasso.after(self, position: Size) -> Size {
  if position + 1 < @size { position + 1 } else { @loop_start }
}

// Says for each position whether the formula is true of the run from there on.
pub fn Lasso.truths(
  self,
  formula: Formula,
  holds: fn(position: Size, proposition: Size) -> Bool,
) -> List<Bool> {
  match formula {
    :proposition(index) => List.filled_by(@size, at => holds(at, index))
    :negation(inner) => @truths(inner, holds).map(truth => not truth)
    :all(parts) => {
      rows = parts.map(part => @truths(part, holds))
      List.filled_by(@size, at => rows.all(row => row[at]))
    }
    :any(parts) => {
      rows = parts.map(part => @truths(part, holds))
      List.filled_by(@size, at => rows.any(row => row[at]))
    }
    :next(inner) => {
      row = @truths(inner, holds)
      List.filled_by(@size, at => row[@after(at)])
    }
    :until(left, right) => @until(@truths(left, holds), @truths(right, holds))
  }
}

// Truth spreads backward from where `right` holds. The first pass settles the start of the loop,
// and the second carries that around to its end.
fn Lasso.until(self, left: [Bool], right: [Bool]) -> List<Bool> {
  var truths = copy right
  for _ in 0..2 {
    for at in reverse 0..@size {
      if left[at] and truths[@after(at)] { truths[at] = true }
    }
  }

  truths
}
