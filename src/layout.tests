import ./btree { Capacity }
import ./samples { Sample }
import ./script { Script }
import ./storyboard

const cell = 40

fn lay_out(lesson: Script, capacity: Capacity, min_width: Int) -> (Int, List<Layout>) {
  figures = storyboard.stage(lesson, capacity).scenes().map(scene => scene.figure)
  stage = plan(figures, cell, min_width)
  var layouts = List<Layout>(), layout = Layout {}
  for root in figures {
    layout = stage.arrange(root, layout)
    layouts.push(layout)
  }

  (stage.width else panic("a planned stage has walls"), layouts)
}

fn Layout.row(self, level: Int) -> List<(NodeId, Place)> {
  @places.filter_map((id, place) => if place.level == level { (id, place) } else { none })
}

// The leaves that end up somewhere else, though they hold what they held at the start.
fn shifted_leaves(capacity: Capacity, text: Str) -> List<List<Int?>> {
  (_, layouts) = lay_out(script.parse(text), capacity, 2000)
  layouts[layouts.size - 1].row(0).filter_map(((id, place)) => {
    before = try layouts[0].places.get(id)
    if before.cells == place.cells and before.left != place.left { place.cells } else { none }
  })
}

test "a search moves nothing" {
  (_, layouts) = lay_out(script.parse("start 1 2 3 4 5 6 7 8 9 search 1 5 10"), 2, 0)
  expect layouts.all(layout => layout == layouts[0])
}

test "growth at one end, or a merge, leaves the other leaves alone" {
  expect shifted_leaves(2, "start 1 2 3 4 5 6 7 insert 8 9 10 11 12 13 14 15") == []
  expect shifted_leaves(2, "start 1 2 3 4 5 6 7 insert 0 -1 -2 -3 -4 -5") == []
  expect shifted_leaves(2, "start 1 2 3 4 5 6 7 8 9 10 11 delete 5") == []
}

test "a leaf that needs room pushes the side that has fewer keys" {
  // The leaves are (10 20), (40 50) and (70 80), until one of the outer two gets a third key.
  start = "start 10 20 30 40 50 60 70 80"
  expect shifted_leaves(4, "{start} 90 insert 41 42") == [[10, 20]]
  expect shifted_leaves(4, "{start} 0 insert 41 42") == [[70, 80]]
}

test "nodes are on the stage, in order, apart, and over their children" (sample: Sample) {
  (width, layouts) = lay_out(sample.script(30), sample.capacity, 0)
  for layout in layouts {
    var free_from = Map<Int, Int>()
    for _, place in layout.places {
      expect (free_from.get(place.level) else 0) <= place.left and place.right() <= width
      free_from[place.level] = place.right() + node_gap

      children = place.children.filter_map(id => id).map(id => copy layout.places[id])
      expect children.all(child => child.level == place.level - 1)
      if not children.is_empty() {
        expect children[0].center() <= place.center() <= children[children.size - 1].center()
      }
    }
  }
}

test "an unaffected node only moves if something is in its way" (sample: Sample) {
  (_, layouts) = lay_out(sample.script(30), sample.capacity, 0)
  for scene in 1..layouts.size {
    previous = layouts[scene - 1].places
    leaves = layouts[scene].row(0)
    for index, (id, leaf) in leaves {
      before = previous.get(id) else continue
      if before.cells != leaf.cells { continue }
      if leaf.left > before.left { expect leaves[index - 1].1.right() + node_gap == leaf.left }
      if leaf.left < before.left { expect leaf.right() + node_gap == leaves[index + 1].1.left }
    }

    current = layouts[scene].places
    for id, place in current {
      before = previous.get(id) else continue
      if place.level == 0 or before.children != place.children { continue }
      are_children_still = place.children.filter_map(child => child).all(child => {
        previous[child].left == current[child].left
          and previous[child].width == current[child].width
      })

      if are_children_still { expect place.left == before.left }
    }
  }
}
