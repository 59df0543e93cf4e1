// What a caller sees on printing a refusal.

import prose_lists { JoiningWord, Vocabulary }
import ./helpers { settled }

fn refusal(phrase: Str) -> Text {
  settled(phrase) catch error { "{error}" }
}

test "a phrase's refusal says which mark is never closed" {
  expect refusal(`Emma, "War and Peace`) == "the quotation mark at byte 6 is never closed"
  expect refusal("fruit (apples, pears") == "the bracket at byte 6 is never closed"
}

test "a table's refusal names the word that has two roles" {
  words = prose_lists.english_words + [JoiningWord { text: "or", role: :excepts }]
  _ = Vocabulary.new(words) catch error {
    expect "{error}" == `the joining word "or" has two different roles`
    return
  }

  panic("the table was accepted")
}
