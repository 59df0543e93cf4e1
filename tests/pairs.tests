import ./helpers { readings, settled }

test "an opening word is no part of its item" {
  expect settled("Either red or blue") == "one(red | blue)"
  expect settled("both pre- and post-sale") == "all(pre-sale | post-sale)"
  expect settled("either red, green, or blue") == "one(red | green | blue)"
  expect settled("either fruit (figs, dates) or nuts")
    == "one(fruit details(all(figs | dates)) | nuts)"
  expect settled("both (red and blue)") == "all(red | blue)"
}

test "either says what the commas in its brackets mean" {
  expect settled("either (tea, coffee)") == "one(tea | coffee)"
}

test "but not if its or is inside them, which would repeat a rival" {
  list = each("a and b, c or d", "a and b, c or similar")
  expect readings("either ({list})") == readings(list)
}

test "an opening word before brackets does what its conjunction inside them would" {
  (opener, conjunction) = each(("either", "or"), ("both", "and"))
  (start, mark, end) = each(("a", ",", "b"), ("a; b", ";", "c"), ("a and b", ",", "c, etc."))
  (before, after) = each(("", ""), ("x, ", ", y"), ("x except ", ""), ("x and ", "; or y"))
  expect readings("{before}{opener} ({start}{mark} {end}){after}")
    == readings("{before}({start}{mark} {conjunction} {end}){after}")
}

test "brackets that are the first half of a pair keep their own kind" {
  expect settled("either (ham, eggs) or toast") == "one(all(ham | eggs) | toast)"
}

test "a pair settles where its group begins" {
  expect settled("tea and either milk or lemon") == "all(tea | one(milk | lemon))"
  expect settled("either fish and chips or pie") == "one(all(fish | chips) | pie)"
  expect settled("x and either a and b or c") == "all(x | one(all(a | b) | c))"
  expect settled("x and either (a and b) or c") == "all(x | one(all(a | b) | c))"
  expect settled("either a or both b and c") == "one(a | all(b | c))"
  expect settled("either a or b and either c or d") == "all(one(a | b) | one(c | d))"
}

test "a pair holds its own commas, and none from before it" {
  expect settled("tea and either milk, cream, or lemon") == "all(tea | one(milk | cream | lemon))"
  expect settled("x and either a, b and c or d") == "all(x | one(a | all(b | c) | d))"
  expect settled("soup, either tea or coffee") == "all(soup | one(tea | coffee))"
  expect settled("either a, or b and c") == "one(a | all(b | c))"
}

test "a pair doesn't settle where its group ends" {
  expect readings("either a or b and c") == ["one(a | all(b | c))", "all(one(a | b) | c)"]
  expect readings("either a, b or c and d")
    == ["one(a | b | all(c | d))", "all(one(a | b | c) | d)"]
}

test "an opening word with no partner is text" {
  expect settled("either side and top") == "all(either side | top)"
  expect settled("both parents, staff and pupils") == "all(both parents | staff | pupils)"
  expect settled("either both parents or a guardian") == "one(both parents | a guardian)"
  expect settled("tea, coffee or both") == "one(tea | coffee | both)"
  expect settled("both (except Sundays)") == "both except(Sundays)"
}

test "an opening word with no partner doesn't disturb a later pair" {
  expect settled("both parents, either a and b or c") == "all(both parents | one(all(a | b) | c))"
}

test "pairs nest up to the same limit as brackets" {
  nested = "either a or both b and ".repeat(50)
  expect settled("{nested}c") == "one(a | all(b | ".repeat(50) + "c" + "))".repeat(50)
  expect settled("{nested}either c or d") fails :too_deep(1162)
}
