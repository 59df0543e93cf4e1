import prose_lists { JoiningWord, Vocabulary }
import ./helpers { readings, settled }

test "the table of phrases" {
  expect settled("red, black and white") == "all(red | black | white)"
  expect settled("pre- and post-sale") == "all(pre-sale | post-sale)"
  expect settled("Paris, France; or Rome, Italy") == "one(all(Paris | France) | all(Rome | Italy))"
  expect settled("tea and either milk or lemon") == "all(tea | one(milk | lemon))"
  expect settled(`$1,000 or "War and Peace"`) == `one($1,000 | "War and Peace")`
  expect settled("fruit (figs, dates, etc.)") == "fruit details(all(figs | dates) etc)"
  expect settled("weekdays, except holidays, or Sundays")
    == "one(weekdays except(holidays) | Sundays)"
  expect readings("soup and bread or salad")
    == ["one(all(soup | bread) | salad)", "all(soup | one(bread | salad))"]
}

test "a table for another language" {
  french = Vocabulary.new(
    [
      JoiningWord { text: "et", role: :joins(:all_of) },
      JoiningWord { text: "ou", role: :joins(:one_of) },
      JoiningWord { text: "soit", role: :opens(:one_of) },
      JoiningWord { text: "sauf", role: :excepts },
      JoiningWord { text: "etc", role: :trails_off(none) },
    ],
    names: ["Trinité et Tobago"],
  )

  expect settled("soit Cuba ou Trinité et Tobago, etc., sauf les îles", french)
    == "one(Cuba | Trinité et Tobago) except(les îles) etc"
}

test "a set phrase among the names stays whole" {
  expect settled("1, 2 or 3 or more", Vocabulary.english(["or more"])) == "one(1 | 2 | 3 or more)"
}
