import ./samples { Sample }
import ./script

fn frames_of(board: storyboard.Storyboard) -> (View, List<Frame>) {
  scenes = board.scenes()
  view = View.fit(scenes)
  var framer = Framer(view)
  (view, scenes.map(scene => framer.next(scene)))
}

test "a new key waits above the boundary where it belongs, and then takes a cell" {
  (view, frames) = frames_of(storyboard.stage(script.parse("start 10 30 insert 20"), 3, :left))
  waiting = frames[1]
  expect waiting[:key(20)].at.x * 2 == waiting[:key(10)].at.x + waiting[:key(30)].at.x
  expect waiting[:key(20)].at.y == view.leaf_y - clearance
  expect frames[2][:key(20)].at.y == view.leaf_y and not frames[2].has(:pointer)
}

test "cells are wide enough for the longest key" {
  (view, _) = frames_of(storyboard.stage(script.parse("insert 1 -1000000 20"), 3, :left))
  expect view.stage.cell_width == 16 + 12 * 8
}

test "a long key that's carried to the edge of the stage stays in view" {
  (view, frames) = frames_of(
    storyboard.stage(script.parse("start 1 2 3 4 5 6 7 8 9 insert -1000000000"), 2, :left)
  )
  for frame in frames[1..] {
    expect frame[:key(-1000000000)].at.x >= view.stage.cell_width / 2
  }
}

test "everything is in view, and every edge joins two nodes" (sample: Sample) {
  (view, frames) = frames_of(sample.board(20))
  for frame in frames {
    nodes = frame.filter_map((sprite, pose) => if sprite is :node(_) { pose } else { none })
    for sprite, pose in frame {
      margin = if sprite is :key(_) { view.stage.cell_width / 2 } else { 0 }
      expect margin <= pose.at.x <= view.width - margin
      expect tile_height / 2 <= pose.at.y <= view.height - node_height / 2
      if sprite is :edge(_) {
        top = Point { x: pose.at.x + pose.reach, y: pose.at.y + node_height / 2 - view.row_pitch }
        expect nodes.any(node => node.at.y == top.y and 0 < top.x - node.at.x < node.reach)
      }
    }

    expect frame.count((sprite, _) => sprite is :edge(_)) == nodes.size - 1
  }
}
