import ./btree { Capacity, Side }
import ./samples { Sample }
import ./script { Script }
import ./storyboard

const cell = 40

fn lay_out(
  lesson: Script,
  capacity: Capacity,
  preferred: Side,
  min_width: Int,
) -> (Int, List<Layout>) {
  figures = storyboard.stage(lesson, capacity, preferred).scenes().map(scene => scene.figure)
  stage = plan(figures, cell, min_width)
  var layouts = List<Layout>(), layout = Layout {}
  for root in figures {
    layout = stage.arrange(root, layout)
    layouts.push(layout)
  }

  (stage.width else panic("a planned stage has walls"), layouts)
}

fn Layout.row(self, level: Int) -> List<(NodeId, Place)> {
  @places.filter_map((id, place) => if place.level == level { (id, place) } else { none })
}

// The leaves that end up somewhere else, though they hold what they held at the start.
fn shifted_leaves(capacity: Capacity, text: Str) -> List<List<Int?>> {
  (_, layouts) = lay_out(script.parse(text), capacity, :left, 2000)
  layouts[layouts.size - 1].row(0).filter_map(((id, place)) => {
    before = try layouts[0].places.get(id)
    if before.cells == place.cells and before.left != place.left { place.cells } else { none }
  })
}

test "a search moves nothing" {
  (_, layouts) = lay_out(script.parse("start 1 2 3 4 5 6 7 8 9 search 1 5 10"), 2, :left, 0)
  expect layouts.all(layout => layout == layouts[0])
}

test "growth at one end, or a merge, leaves the other leaves alone" {
  expect shifted_leaves(2, "start 1 2 3 4 5 6 7 insert 8 9 10 11 12 13 14 15") == []
  expect shifted_leaves(2, "start 1 2 3 4 5 6 7 insert 0 -1 -2 -3 -4 -5") == []
  expect shifted_leaves(2, "start 1 2 3 4 5 6 7 8 9 10 11 delete 5") == []
}

test "a leaf that needs room pushes the side that has fewer keys" {
  // The leaves are (10 20), (40 50) and (70 80), until one of the outer two gets a third key.
  start = "start 10 20 30 40 50 60 70 80"
  expect shifted_leaves(4, "{start} 90 insert 41 42") == [[10, 20]]
  expect shifted_leaves(4, "{start} 0 insert 41 42") == [[70, 80]]
}

test "nodes are on the stage, in order, apart, and over their children" (sample: Sample) {
  (width, layouts) = lay_out(sample.script(30), sample.capacity, sample.preferred, 0)
  for layout in layouts {
    var free_from = Map<Int, Int>()
    for _, place in layout.places {
      expect (free_from.get(place.level) else 0) <= place.left and place.right() <= width
      free_from[place.level] = place.right() + node_gap

      children = place.children.filter_map(id => id).map(id => copy layout.places[id])
      expect children.all(child => child.level == place.level - 1)
      if not children.is_empty() {
        expect children[0].center() <= place.center() <= children[children.size - 1].center()
      }
    }
  }
}

test "an unaffected node only moves if something is in its way" (sample: Sample) {
  (_, layouts) = lay_out(sample.script(30), sample.capacity, sample.preferred, 0)
  for scene in 1..layouts.size {
    previous = layouts[scene - 1].places
    leaves = layouts[scene].row(0)
    for index, (id, leaf) in leaves {
      before = previous.get(id) else continue
      if before.cells != leaf.cells { continue }
      if leaf.left > before.left { expect leaves[index - 1].1.right() + node_gap == leaf.left }
      if leaf.left < before.left { expect leaf.right() + node_gap == leaves[index + 1].1.left }
    }

    current = layouts[scene].places
    for id, place in current {
      before = previous.get(id) else continue
      if place.level == 0 or before.children != place.children { continue }
      are_children_still = place.children.filter_map(child => child).all(child => {
        previous[child].left == current[child].left
          and previous[child].width == current[child].width
      })

      if are_children_still { expect place.left == before.left }
    }
  }
}

// How far the keys of the unchanged leaves have moved, all told. An empty leaf counts as one key.
fn disturbance(leaves: [(NodeId, Place)], previous: Layout) -> Int {
  leaves.sum(((id, leaf)) => {
    before = previous.places.get(id) else return 0
    if before.cells == leaf.cells {
      max(leaf.cells.size, 1) * (leaf.left - before.left).abs()
    } else {
      0
    }
  })
}

// The total is convex, so if any arrangement were better, one of these nudges would be.
test "no run of leaves could be nudged so that unaffected keys move less" (sample: Sample) {
  (width, layouts) = lay_out(sample.script(30), sample.capacity, sample.preferred, 0)
  for scene in 1..layouts.size {
    leaves = layouts[scene].row(0)
    least = disturbance(leaves, layouts[scene - 1])
    if least == 0 { continue }
    for step in [-1, 1] {
      for first in 0..leaves.size {
        var nudged = copy leaves
        for last in first..leaves.size {
          nudged[last].1.left += step
          if has_room(nudged, width) { expect disturbance(nudged, layouts[scene - 1]) >= least }
        }
      }
    }
  }
}

fn has_room(row: [(NodeId, Place)], width: Int) -> Bool {
  row[0].1.left >= 0
    and row[row.size - 1].1.right() <= width
    and every index in 1..row.size { row[index - 1].1.right() + node_gap <= row[index].1.left }
}

test "a leaf that gains or loses a key at one end keeps its other keys still" {
  for text in ["insert 5", "insert 40", "delete 10", "delete 30"] {
    (_, layouts) = lay_out(script.parse("start 10 20 30 {text}"), 4, :left, 2000)
    expect x_of(layouts[layouts.size - 1], 20) == x_of(layouts[0], 20)
  }
}

fn x_of(layout: Layout, key: Int) -> List<Int> {
  layout.places.filter_map(
    (_, place) => place.cells.find(key).map(slot => place.left + slot * cell)
  )
}

test "a parent stays still when an outer child grows" {
  (_, layouts) = lay_out(script.parse("start 1 2 3 4 5 insert 6 7"), 4, :left, 2000)
  expect x_of(layouts[layouts.size - 1], 3) == x_of(layouts[0], 3)
}

fn leaf_at(left: Int) -> Place {
  Place { left, width: 40, level: 0, cells: [1], children: [] }
}

test "a parent is moved just into the middle third, or else centered if it has changed" {
  // The children's centers are at 20 and 320, so the parent's can be from 120 to 220.
  parent = Place { left: 0, width: 40, level: 1, cells: [2], children: [1, 2] }
  lefts = [0, 100, 130, 200, 300].map(left => {
    left_over(leaf_at(0), leaf_at(300), parent, Place { ..parent, left })
  })

  expect lefts == [100, 100, 130, 200, 200]
  expect left_over(leaf_at(0), leaf_at(300), parent, Place { ..parent, children: [1] }) == 150
}

test "an unaffected parent moves only to the near end of the middle third of its children" (
  sample: Sample,
) {
  (_, layouts) = lay_out(sample.script(30), sample.capacity, sample.preferred, 0)
  for scene in 1..layouts.size {
    for id, place in layouts[scene].places {
      if place.level == 0 { continue }
      children =
        place.children.filter_map(child => child).map(child => copy layouts[scene].places[child])
      (first, last) = (children[0], children[children.size - 1])

      // How far it could go each way, in whole units. Rounding may put it out by one.
      span = last.center() - first.center()
      to_left =
        min((3 * (place.center() - first.center()) - span).floor_div(3), place.left - first.left)
      to_right = min(
        (3 * (last.center() - place.center()) - span).floor_div(3),
        last.right() - place.right(),
      )
      expect to_left >= -1 and to_right >= -1

      if layouts[scene - 1].places.get(id) is some(before) and before.children == place.children {
        if place.left > before.left { expect to_left <= 1 }
        if place.left < before.left { expect to_right <= 1 }
      } else {
        expect (2 * place.center() - first.center() - last.center()).abs() <= 1
      }
    }
  }
}
