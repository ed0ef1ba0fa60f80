// The sentence that says how a move is coming along.
import ../drafts/jumps { Jumps }
import ../rules/words { is_word }

pub fn for_parting(jumps: Jumps) -> Text {
  if not jumps.is_started() {
    return "Send each child up or down. They keep their order, and both pavements must spell a word."
  }

  if jumps.in_road() > 0 {
    return "{jumps.in_road().with_noun("child is", "children are")} still in the road."
  }

  (far, near) = (jumps.letters_on(:far), jumps.letters_on(:near))
  if far.is_empty() or near.is_empty() { return "Each pavement needs a word of its own." }
  match (is_word(far), is_word(near)) {
    (true, true) => "Two good words, and the road is clear."
    (false, true) => "{far} isn't in the word list."
    (true, false) => "{near} isn't in the word list."
    (false, false) => "Neither {far} nor {near} is in the word list."
  }
}
