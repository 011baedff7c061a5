// Generated lessons, for the tests of several modules.
import random
import ./btree { Side }
import ./script { Operation, Script, Verb }

type SmallCapacity = Int where 2 <= it <= 6

pub data Sample { capacity: SmallCapacity, preferred: Side, seed: u64 }

// The keys are few enough that operations often meet one that's stored. A tree mostly grows or
// mostly shrinks, so that its height changes.
pub fn Sample.script(self, length: Size) -> Script {
  var rng = random.new(@seed), script = Script {}
  key_count = 8 + rng.below(50)
  for _ in 0..rng.below(key_count) { script.start.push(rng.below(key_count)) }

  insert_percent = 10 + rng.below(80)
  for _ in 0..length {
    verb: Verb = match rng.below(110) {
      roll if roll < insert_percent => :insert
      roll if roll < 100 => :delete
      else => :search
    }

    script.operations.push(Operation { verb, key: rng.below(key_count) })
  }

  script
}
