// The questions as a handout prints them, for the tests that compare a whole one. They're written
// out here so that they don't come from the code that words them.

pub const insertion_question = "Which key will move up out of the overfull leaf?\n"
  + "   How many nodes will split, and will the tree get taller?"

pub fn deletion_question(side: Str) -> Text {
  "Will the short leaf borrow or merge, and which key will come down into it?\n"
    + "   How many levels will need repair, and will the tree get shorter?\n"
    + "   (If either neighbor would do, it uses the {side} one.)"
}
