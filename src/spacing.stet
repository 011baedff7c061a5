// Sets out a row of things in order, with none overlapping, as near as can be to where they'd like
// to be. This is isotonic regression by absolute distance. Unlike squared distance, that shares
// out no movement that it can avoid, so most things stay exactly where they were.

part proofs/spacing

pub type Weight = Int where it > 0

pub data Wish {
  left: Int,
  width: Size,
  weight: Weight,  // What it costs to miss `left` by one unit.
}

// Whether these left edges keep the things in order and apart, and between the walls if there are
// any.
spec fn fits(wishes: [Wish], gap: Int, room: Int?, lefts: [Int]) -> Bool {
  lefts.size == wishes.size
    and (every index in 1..lefts.size {
      lefts[index - 1] + wishes[index - 1].width + gap <= lefts[index]
    })
    and if room is some(width) and lefts.size > 0 {
      0 <= lefts[0] and lefts[lefts.size - 1] + wishes[lefts.size - 1].width <= width
    }
}

spec fn miss(wish: Wish, left: Int) -> Int { wish.weight * (left - wish.left).abs() }

// What it costs to put the first `count` things at these left edges.
spec fn movement(wishes: [Wish], lefts: [Int], count: Int) -> Int {
  if not (0 < count <= min(wishes.size, lefts.size)) { return 0 }
  movement(wishes, lefts, count - 1) + miss(wishes[count - 1], lefts[count - 1])
}

// The row has to be between 0 and `room`, unless that's none. Returns each thing's left edge.
pub fn settle(wishes: [Wish], gap: Size, room: Int?) -> List<Int> {
  // The row fits, and no other arrangement moves less.
  claim fits(wishes, gap, room, result)
  claim every other: List<Int> {
    if fits(wishes, gap, room, other) {
      movement(wishes, result, wishes.size) <= movement(wishes, other, wishes.size)
    }
  }

  // Taking away the room that earlier things need leaves just one rule: offsets never decrease.
  var packed = List<Int>(), end = 0
  for done, wish in wishes {
    invariant if done == 0 { end == 0 } else { packed[0] == 0 }
    invariant done == 0 or end == packed[done - 1] + wishes[done - 1].width + gap
    invariant every index in 1..done {
      packed[index] == packed[index - 1] + wishes[index - 1].width + gap
    }

    packed.push(end)
    end += wish.width + gap
  }

  var offsets = best_offsets(wishes, packed)
  spec row = Row {
    wishes,
    packed,
    best: offsets,
    slack: if room is some(width) { width - (end - gap) } else { none },
  }

  if room is some(width) {
    slack = width - (end - gap)
    if slack < 0 { panic("the row doesn't fit") }
    for edit offset in offsets { offset = offset.clamp(0, slack) }
  }

  for index in reverse 1..offsets.size {
    invariant offsets.size == 0
      or offsets[offsets.size - 1] == held(row, row.best[offsets.size - 1])
    invariant every later in max(index, 1)..offsets.size {
      offsets[later - 1] == min(held(row, row.best[later - 1]), offsets[later])
    }

    offsets[index - 1] = min(offsets[index - 1], offsets[index])
  }

  lefts = List.filled_by(wishes.size, index => packed[index] + offsets[index])
  prove every other: List<Int> {
    if fits(wishes, gap, room, other) {
      movement(wishes, lefts, wishes.size) <= movement(wishes, other, wishes.size)
    }
  } by {
    is_least(row, lefts, other)
  }

  lefts
}

// A point where the slope of the cost changes, and by how much.
data Bend { offset: Int, change: Int }

// For each thing, the offset that would be best if the row ended there. The least cost of the row
// so far, as a function of a limit on its last offset, is convex and ends flat. So it can be kept
// as a sorted list of bends, and the last of those is where the flat part begins.
fn best_offsets(wishes: [Wish], packed: [Int]) -> List<Int> {
  proved require packed.size == wishes.size
  claim result.size == wishes.size
  claim every index in 0..result.size { is_best(wishes, packed, index, result[index]) }

  var bends = List<Bend>(), best = List<Int>()
  for index, wish in wishes {
    invariant best.size == index and are_in_order(bends)
    invariant every limit: Limit {
      pull(wishes, packed, index, limit.at) == slope_at(bends, limit.at)
    }

    offset = wish.left - packed[index]
    position = bends.partition_point(bend => bend.offset <= offset)
    bends.insert(position, Bend { offset, change: 2 * wish.weight })

    // That makes the cost rise at the end, and this flattens it again.
    var slope: Int = wish.weight
    while bends[bends.size - 1].change <= slope {
      invariant slope >= 0 and are_in_order(bends)
      invariant every limit: Limit {
        pull(wishes, packed, index + 1, limit.at) == max(slope_at(bends, limit.at) - slope, 0)
      }

      slope -= bends.remove(bends.size - 1).change
    }

    bends[bends.size - 1].change -= slope
    best.push(bends[bends.size - 1].offset)
  }

  best
}
