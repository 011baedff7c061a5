// Picks the most eventful operations, and words a pause-and-predict question for each.
import ./btree { Capacity, Repair, Side }
import ./storyboard { Act, Storyboard }

pub type Count = Int where it >= 0, "can't be negative"

// A question is asked just before its operation's first repair.
pub data Question { act_index: Size, prompt: Text, answer: Text }

pub fn pose(board: Storyboard, wanted: Count) -> List<Question> {
  var candidates = List<Candidate>(), times_seen = Map<List<Str>, Int>()
  for act_index, act in board.acts {
    if act.events.is_empty() { continue }
    edit repeats = times_seen.get_or_insert(act.events.map(event => past_tense(event.repair)), 0)
    candidates.push(Candidate { act_index, eventfulness: eventfulness(act), repeats })
    repeats += 1
  }

  most_eventful(candidates, wanted).map(chosen => chosen.act_index).sorted().map(act_index => {
    act = board.acts[act_index]
    Question {
      act_index,
      prompt: prompt(act, board.capacity, board.preferred),
      answer: answer(act),
    }
  })
}

// More repairs always count for more. A change of height breaks a tie.
fn eventfulness(act: Act) -> Int { 2 * act.events.size + act.levels_gained.abs() }

data Candidate {
  act_index: Size,
  eventfulness: Int,
  repeats: Int,  // How many earlier operations needed the same run of repairs.
}

// Among equals, it prefers a run of repairs that the class has seen less often.
fn most_eventful(candidates: [Candidate], wanted: Count) -> List<Candidate> {
  claim result.size == min(wanted, candidates.size)
  claim every chosen in result { result.count_of(chosen) <= candidates.count_of(chosen) }
  claim every chosen in result {
    every other in candidates {
      result.has(other) or other.eventfulness <= chosen.eventfulness
    }
  }

  var ranked = candidates.sorted_by(candidate => (-candidate.eventfulness, candidate.repeats))
  ranked.truncate(wanted)
  ranked
}

table past_tense(repair: Repair) -> Str {
  :split     => "split"
  :borrow(_) => "borrowed"
  :merge(_)  => "merged"
}

// Textbooks break ties in different ways, so the prompt gives the way that's used here.
fn prompt(act: Act, capacity: Capacity, preferred: Side) -> Text {
  if act.operation.verb == :insert {
    hint = if capacity % 2 == 1 { " (Of two middle keys, the lower one goes.)" } else { "" }
    "Which key will move up out of the overfull leaf? "
      + "How many nodes will split, and will the tree get taller?{hint}"
  } else {
    "Will the short leaf borrow or merge, and which key will come down into it? "
      + "How many levels will need repair, and will the tree get shorter? "
      + "(If either neighbor would do, it uses the {preferred.name} one.)"
  }
}

fn answer(act: Act) -> Text {
  first = act.events[0]
  key = first.moved_key
  count = act.events.size
  height = match act.levels_gained {
    0 => "the tree kept its height"
    1 => "the tree got taller"
    else => "the tree got shorter"
  }

  spread = "{count.with_noun("level", "levels")} needed repair, and {height}."
  match first.repair {
    :split => "{key} moved up. {count.with_noun("node", "nodes")} split, and {height}."
    :borrow(side) => "It borrowed from its {side.name} neighbor, and {key} came down. {spread}"
    :merge(side) => "It merged with its {side.name} neighbor, and {key} came down. {spread}"
  }
}
