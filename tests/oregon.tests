// An `OR` that has nothing to join, beside a line break.

import ./helpers { settled }

test "it can be the first item under a word that ends its line" {
  expect settled(each("not:\nOR\nWA", "not:\n- OR\n- WA", "free from:\nOR, WA")) == "none(OR | WA)"
  expect settled("any state except\nOR\nWA") == "any state except(all(OR | WA))"
}

test "it can be the last item of an exception or a negation" {
  expect settled("any state except OR\nCanada") == "all(any state except(OR) | Canada)"
  expect settled("not OR\nCanada") == "all(none(OR) | Canada)"
  expect settled("any state except WA and OR\nCanada")
    == "all(any state except(all(WA | OR)) | Canada)"
}

test "elsewhere it's read as before" {
  expect settled("Portland, OR\nSeattle, WA") == "all(all(Portland | OR) | all(Seattle | WA))"
  expect settled("WA\nOR\nCA") == "all(WA | OR | CA)"
  expect settled("not:\nWA\nOR\nCA") == "none(WA | OR | CA)"
  expect settled("no nuts OR\ndairy") == "none(nuts | dairy)"
}
