fn wish(left: Int, weight: Weight) -> Wish { Wish { left, width: 4, weight } }

test "things that already fit stay where they are" {
  expect settle([wish(0, 1), wish(5, 1), wish(30, 1)], 1, none) == [0, 5, 30]
  expect settle([], 1, 10) == []
}

test "the lighter side gives way, and only until there's room" {
  row = [wish(0, 1), wish(10, 1), wish(15, 1), wish(17, 3)]
  expect settle(row, 1, none) == [0, 7, 12, 17]
  expect settle(row, 1, 19) == [0, 5, 10, 15]
}

type Position = Int where -4 <= it <= 20
type Small = Int where 1 <= it <= 3

// Tries every place for every thing, from `from` on.
fn least_cost(wishes: [Wish], gap: Size, from: Int, room: Int) -> Int? {
  [first, ..] = wishes else return 0
  var costs = List<Int>()
  for left in from..=room - first.width {
    if least_cost(wishes[1..], gap, left + first.width + gap, room) is some(rest) {
      costs.push(rest + first.weight * (left - first.left).abs())
    }
  }

  costs.min()
}

test "no other arrangement moves less" (things: List<(Position, Small, Small)>) {
  wishes = things.first_items(5).map(((left, width, weight)) => Wish { left, width, weight })
  lefts = settle(wishes, 1, 20)

  var cost = 0, free_from = 0
  for index, left in lefts {
    expect free_from <= left <= 20 - wishes[index].width
    free_from = left + wishes[index].width + 1
    cost += wishes[index].weight * (left - wishes[index].left).abs()
  }

  expect cost == least_cost(wishes, 1, 0, 20)
}
