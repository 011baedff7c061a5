// Why no arrangement moves less than the one that `settle` finds. All of this is in offsets, which
// are left edges less the room that earlier things need.
part of spacing

// How much the least cost of the first `count` things falls, if the limit on their offsets goes
// from `limit` to one more.
spec fn pull(wishes: [Wish], packed: [Int], count: Int, limit: Int) -> Int {
  claim result >= 0

  if not (0 < count <= min(wishes.size, packed.size)) { return 0 }
  wish = wishes[count - 1]
  own = if packed[count - 1] + limit < wish.left { wish.weight } else { 0 - wish.weight }
  max(pull(wishes, packed, count - 1, limit) + own, 0)
}

// Unlike `every limit: Int`, an `every` over this isn't confined to 64 bits.
spec data Limit { at: Int }

// A thing's best offset is the limit beyond which nothing is gained.
spec fn is_best(wishes: [Wish], packed: [Int], index: Int, offset: Int) -> Bool {
  every limit: Limit {
    (pull(wishes, packed, index + 1, limit.at) > 0) == (limit.at < offset)
  }
}

proof fn gains_below_best(row: Row, index: Int, limit: Limit) {
  require is_solved(row), 0 <= index < row.best.size
  claim (pull(row.wishes, row.packed, index + 1, limit.at) > 0) == (limit.at < row.best[index])
}

spec fn are_in_order(bends: [Bend]) -> Bool {
  (every bend in bends { bend.change > 0 }) and every later in 0..bends.size {
    every earlier in 0..later { bends[earlier].offset <= bends[later].offset }
  }
}

spec fn slope_at(bends: [Bend], limit: Int) -> Int {
  bends.sum(bend => if limit < bend.offset { bend.change } else { 0 })
}

spec data Row { wishes: [Wish], packed: [Int], best: [Int], slack: Int? }

spec fn is_solved(row: Row) -> Bool {
  row.packed.size == row.wishes.size
    and row.best.size == row.wishes.size
    and (row.slack else 0) >= 0
    and every index in 0..row.best.size { is_best(row.wishes, row.packed, index, row.best[index]) }
}

// The nearest offset that's between the walls.
spec fn held(row: Row, offset: Int) -> Int {
  if row.slack is some(slack) { max(0, min(offset, slack)) } else { offset }
}

// The cost of the first `count` things, if each is as near its best offset as the later ones allow.
spec fn cost_up_to(row: Row, count: Int, limit: Int) -> Int {
  if not (0 < count <= min(row.wishes.size, min(row.packed.size, row.best.size))) { return 0 }
  offset = min(limit, held(row, row.best[count - 1]))
  cost_up_to(row, count - 1, offset) + miss(row.wishes[count - 1], row.packed[count - 1] + offset)
}

proof fn one_step(wish: Wish, left: Int) {
  claim miss(wish, left) - miss(wish, left + 1)
    == if left < wish.left { wish.weight } else { 0 - wish.weight }
}

proof fn falls_by_pull(row: Row, count: Int, limit: Int) {
  require is_solved(row), 0 <= count <= row.wishes.size
  require held(row, limit) == limit, held(row, limit + 1) == limit + 1
  claim cost_up_to(row, count, limit) - cost_up_to(row, count, limit + 1)
    == pull(row.wishes, row.packed, count, limit)

  if count > 0 { falls_by_pull(row, count - 1, limit) }
}

// Putting the last thing at any offset up to the limit costs at least as much.
proof fn best_is_cheapest(row: Row, index: Int, offset: Int, limit: Int) {
  require is_solved(row), 0 <= index < row.wishes.size
  require held(row, offset) == offset, held(row, limit) == limit, offset <= limit
  claim cost_up_to(row, index + 1, limit)
    <= cost_up_to(row, index, offset) + miss(row.wishes[index], row.packed[index] + offset)
  decreases (offset - min(limit, held(row, row.best[index]))).abs()

  chosen = min(limit, held(row, row.best[index]))
  if offset != chosen {
    nearer = if offset < chosen { offset + 1 } else { offset - 1 }
    best_is_cheapest(row, index, nearer, limit)
    falls_by_pull(row, index, min(offset, nearer))
    gains_below_best(row, index, Limit { at: min(offset, nearer) })
    one_step(row.wishes[index], row.packed[index] + min(offset, nearer))
  }
}

spec fn offsets_fit(row: Row, lefts: [Int]) -> Bool {
  lefts.size == row.packed.size
    and (every index in 1..lefts.size {
      lefts[index - 1] - row.packed[index - 1] <= lefts[index] - row.packed[index]
    })
    and if row.slack is some(slack) and lefts.size > 0 {
      0 <= lefts[0] - row.packed[0] and lefts[lefts.size - 1] - row.packed[lefts.size - 1] <= slack
    }
}

proof fn none_costs_less(row: Row, lefts: [Int], count: Int, limit: Int) {
  require is_solved(row), offsets_fit(row, lefts), 0 <= count <= lefts.size
  require held(row, limit) == limit, count == 0 or lefts[count - 1] - row.packed[count - 1] <= limit
  claim cost_up_to(row, count, limit) <= movement(row.wishes, lefts, count)

  if count > 0 {
    offset = lefts[count - 1] - row.packed[count - 1]
    none_costs_less(row, lefts, count - 1, offset)
    best_is_cheapest(row, count - 1, offset, limit)
  }
}

// Each thing is at its best offset, unless a wall or the next thing is in the way.
spec fn is_settled(row: Row, lefts: [Int]) -> Bool {
  lefts.size == row.packed.size
    and lefts.size == row.best.size
    and (lefts.size == 0
      or lefts[lefts.size - 1] - row.packed[lefts.size - 1] == held(row, row.best[lefts.size - 1]))
    and every index in 1..lefts.size {
      lefts[index - 1] - row.packed[index - 1]
        == min(held(row, row.best[index - 1]), lefts[index] - row.packed[index])
    }
}

proof fn settled_cost(row: Row, lefts: [Int], count: Int, limit: Int) {
  require is_solved(row), is_settled(row, lefts), 0 <= count <= lefts.size
  require count == 0
    or lefts[count - 1] - row.packed[count - 1] == min(limit, held(row, row.best[count - 1]))
  claim movement(row.wishes, lefts, count) == cost_up_to(row, count, limit)

  if count > 0 {
    settled_cost(row, lefts, count - 1, lefts[count - 1] - row.packed[count - 1])
  }
}

proof fn is_least(row: Row, lefts: [Int], other: [Int]) {
  require is_solved(row), is_settled(row, lefts), offsets_fit(row, other)
  claim movement(row.wishes, lefts, lefts.size) <= movement(row.wishes, other, lefts.size)

  if lefts.size > 0 {
    last = lefts.size - 1
    limit = max(lefts[last], other[last]) - row.packed[last]
    none_costs_less(row, other, lefts.size, limit)
    settled_cost(row, lefts, lefts.size, limit)
  }
}
