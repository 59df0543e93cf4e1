// Makes lines, and what goes between them, for the other tests in this folder:
// - dividing.tests has the plain case, in which a line break divides, and bullets.
// - conjunctions.tests has what a conjunction beside a break does.
// - going_on.tests has the exceptions and negations that go on past a break.

import random
import ../helpers { pick }
import ../phrases { add_strays, phrase_of, plain_list }

pub const breaks: List<Text> = ["\n", "\r", "\r\n", "\n\n", " \r\n\t\r\n"]
pub const bullets: List<Text> = ["- ", "* ", "• ", "-\t", "  •  ", "\t* "]

const line_starts: List<Text> = ["", "", "", "and ", "or ", "no ", "tea without ", "anything but "]

// A line has stray words, but it's finished, since it ends in an item, a bracket or "etc.".
pub fn finished_line(edit rng: random.Rng) -> Text {
  var fragments = plain_list(edit rng)
  add_strays(edit fragments, rng.below(3), edit rng)
  fragments.push(if rng.below(5) == 0 { :etc } else { :plain })
  pick(line_starts, edit rng) + phrase_of(fragments).text.trim()
}
