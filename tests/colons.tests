// An exception or a negation that reaches a colon at the end of its line.

import ./helpers { readings, settled }

test "it runs on, and the words before the colon stay an item" {
  expect settled("anything except the following:\n- nuts\n- dairy")
    == "anything except(all(the following: | nuts | dairy))"
  expect settled("free from the following:\n- nuts\n- dairy")
    == "none(the following: | nuts | dairy)"
}

test "a colon that it doesn't reach, or that doesn't end a line, changes nothing" {
  phrase = each(
    "x, except a, and these:\nb",
    "no a\nthese:\nb",
    "x (no a), these:\nb",
    "yes, no, these:\nb",
    "x except these: a\nb",
    "x except \"these:\"\nb",
    "x except a (these:\nb)\nc",
  )
  expect readings(phrase) == readings(phrase.replace("\n", "; "))
}

test "the colon of a later word that may negate is still that word's" {
  expect readings("no nuts, tea without:\nmilk\nsugar").map(text => text.replace("\n", " "))
    == readings("no nuts, tea without: milk; sugar")
  expect settled("x without a or tea without:\nb\nc")
    == "one(x details(none(a)) | tea details(none(b | c)))"
}

// The # is where a colon right after the word would go.
const words: List<Text> = [
  "x except#",
  "anything but#",
  "x except a, y other than#",
  "no#",
  "x without#",
  "no a, never#",
  "no a except#",
  "x except a, no#",
  "free from: a; b except#",
  "x\nfree from#",
]

const headings: List<Text> = [
  "these:", "these :", "a or these:", "a,\nand these:", "a\nor these:", "(a, b):", "order no:",
  "a or tea without:", "\"a, b\":",
]

test "it's read as it is with a colon right after its word" {
  (open, close) = each(("", ""), ("z (z; ", ")\nz"))
  rest = each("\n- c\n- d", " \r\nc, d; e", "\nc\nd except e\nf")
  for word in words {
    for heading in headings {
      // The first "without" stops at the second, and so never reaches the colon.
      if word == "x without#" and heading.ends_with("without:") { continue }
      form = "{open}{word} {heading}{rest}{close}"
      expect (form, readings(form.replace("#", ""))) == (form, readings(form.replace("#", ":")))
    }
  }
}
