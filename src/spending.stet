// Works out who spent the burst allowance in one slice.
import ./requests { Request }
import ./rounds { goes_before, is_ranking }
import ./units { Watts }

// Splits the draw above the sustained power among the loads. The driver has spent what it would
// have spent alone, and the rest is put down to the others, starting with the lowest ranked.
pub fn burst_spent_w(
  requests: [Request],
  order: [Size],
  grants_w: [Watts],
  driver: Size,
  sustained_w: Watts,
) -> List<Watts> {
  proved require driver < requests.size == grants_w.size and is_ranking(requests, order)

  claim result.sum() == max(grants_w.sum() - sustained_w, 0)
  claim is_put_down_by_rank(requests, grants_w, driver, sustained_w, result)

  var spent_w = List<Watts>.filled(grants_w.size, 0)
  spent_w[driver] = max(grants_w[driver] - sustained_w, 0)
  var left_w = max(grants_w.sum(watts => Int(watts)) - sustained_w, 0) - spent_w[driver]
  if left_w == 0 { return spent_w }

  for at, index in reverse order {
    invariant spent_w.sum() + left_w == grants_w.sum() - sustained_w
    invariant is_put_down_by_rank(requests, grants_w, driver, sustained_w, spent_w)
    invariant every i in order[..at] { i == driver or spent_w[i] == 0 }
    invariant every i in order[at..] { i == driver or left_w == 0 or spent_w[i] == grants_w[i] }

    if index == driver { continue }
    spent_w[index] = min(left_w, grants_w[index])
    left_w -= spent_w[index]
  }

  spent_w
}

// Whether the driver answers for its own grant above the sustained power, and another load only
// once all those ranked below it answer for their whole grants. Given the total, this leaves just
// one answer.
pub spec fn is_put_down_by_rank(
  requests: [Request],
  grants_w: [Watts],
  driver: Int,
  sustained_w: Int,
  spent_w: [Watts],
) -> Bool {
  0 <= driver < requests.size == grants_w.size
    and spent_w.size == grants_w.size
    and spent_w[driver] == max(grants_w[driver] - sustained_w, 0)
    and every i in 0..requests.size {
      spent_w[i] <= grants_w[i] and every below in 0..requests.size {
        if i != driver and below != driver and spent_w[i] > 0 and goes_before(requests, i, below) {
          spent_w[below] == grants_w[below]
        }
      }
    }
}
