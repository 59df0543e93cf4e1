// An exception or a negation that reaches a colon at the end of its line.

import ./helpers { settled }

test "it runs on, and the words before the colon stay an item" {
  expect settled("anything except the following:\n- nuts\n- dairy")
    == "anything except(all(the following: | nuts | dairy))"
  expect settled("free from the following:\n- nuts\n- dairy")
    == "none(the following: | nuts | dairy)"
}
