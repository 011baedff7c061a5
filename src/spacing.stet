// Sets out a row of things in order, with none overlapping, as near as can be to where they'd like
// to be. This is isotonic regression by absolute distance. Unlike squared distance, that shares
// out no movement that it can avoid, so most things stay exactly where they were.

pub type Weight = Int where it > 0

pub data Wish {
  left: Int,
  width: Size,
  weight: Weight,  // What it costs to miss `left` by one unit.
}

// The row has to be between 0 and `room`, unless that's none. Returns each thing's left edge.
pub fn settle(wishes: [Wish], gap: Size, room: Int?) -> List<Int> {
  claim result.size == wishes.size
  claim every index in 1..result.size {
    result[index - 1] + wishes[index - 1].width + gap <= result[index]
  }

  // Taking away the room that earlier things need leaves just one rule: offsets never decrease.
  var packed = List<Int>(), end = 0
  for done, wish in wishes {
    invariant done == 0 or end == packed[done - 1] + wishes[done - 1].width + gap
    invariant every index in 1..done {
      packed[index] == packed[index - 1] + wishes[index - 1].width + gap
    }

    packed.push(end)
    end += wish.width + gap
  }

  var offsets = best_offsets(wishes, packed)
  if room is some(width) {
    slack = width - (end - gap)
    if slack < 0 { panic("the row doesn't fit") }
    for edit offset in offsets { offset = offset.clamp(0, slack) }
  }

  for index in reverse 1..offsets.size {
    invariant every later in max(index, 1)..offsets.size { offsets[later - 1] <= offsets[later] }

    offsets[index - 1] = min(offsets[index - 1], offsets[index])
  }

  List.filled_by(wishes.size, index => packed[index] + offsets[index])
}

// A point where the slope of the cost changes, and by how much.
data Bend { offset: Int, change: Int }

// For each thing, the offset that would be best if the row ended there. The least cost of the row
// so far, as a function of a limit on its last offset, is convex and ends flat. So it can be kept
// as a sorted list of bends, and the last of those is where the flat part begins.
fn best_offsets(wishes: [Wish], packed: [Int]) -> List<Int> {
  claim result.size == wishes.size

  var bends = List<Bend>(), best = List<Int>()
  for index, wish in wishes {
    offset = wish.left - packed[index]
    position = bends.partition_point(bend => bend.offset <= offset)
    bends.insert(position, Bend { offset, change: 2 * wish.weight })

    // That makes the cost rise at the end, and this flattens it again.
    var slope: Int = wish.weight
    while bends[bends.size - 1].change <= slope { slope -= bends.remove(bends.size - 1).change }
    bends[bends.size - 1].change -= slope
    best.push(bends[bends.size - 1].offset)
  }

  best
}
