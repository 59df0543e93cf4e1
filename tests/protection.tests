import prose_lists { Vocabulary }
import ./helpers { settled }

fn with_names(phrase: Str, names: [Text]) -> Text { settled(phrase, Vocabulary.english(names)) }

test "a known name is never split" {
  expect with_names("Sales, Research and Development or Legal", ["Research and Development"])
    == "one(Sales | Research and Development | Legal)"
  expect with_names("Ann and Crosby, Stills; Nash", ["Crosby, Stills; Nash"])
    == "all(Ann | Crosby, Stills; Nash)"
}

test "a name is recognized inside an item, and however it was typed" {
  expect with_names("head of RESEARCH  and development and me", ["Research and Development"])
    == "all(head of RESEARCH  and development | me)"
  expect with_names("Ben & Jerry’s or R & D", ["Ben & Jerry's", "R&D"])
    == "one(Ben & Jerry’s | R & D)"
}

test "a name matches only whole words, and a blank one matches nothing" {
  expect with_names("basalt and pepper", ["salt and pepper", ""]) == "all(basalt | pepper)"
  expect with_names("salt and peppers", ["salt and pepper"]) == "all(salt | peppers)"
}

test "names that overlap are all kept whole" {
  expect with_names("a and b and c and d", ["a and b", "b and c"]) == "all(a and b and c | d)"
  expect with_names("a and b and c and d", ["a and b", "a and b and c"]) == "all(a and b and c | d)"
}

test "a long joining word can't take part of a name" {
  expect with_names("Emma and Also Sprach", ["Also Sprach"]) == "all(Emma | Also Sprach)"
}

test "a comma within a number divides nothing" {
  expect settled("$1,000, $2,500,000.50 or 3,5 kg") == "one($1,000 | $2,500,000.50 | 3,5 kg)"
  expect settled("१,००,००० and 1,2,3") == "all(१,००,००० | 1,2,3)"
  expect settled("1, 000,a,2 ,3") == "all(1 | 000 | a | 2 | 3)"
}
