// Steps through the rival readings of a phrase, like an odometer.
//
// The phrase is read once for each rival, and the reader calls `pick` wherever it has a choice. So
// a rival costs one pass over the phrase, however many others there are.

type Choice { taken: Size, count: Size }
  claim @taken < @count

pub type Choices { made: List<Choice> = [], position: Size = 0 }
  claim @position <= @made.size

pub fn Choices.new() -> Choices { Choices {} }

// Returns which of `count` options this reading takes. The first reading takes option 0 everywhere.
pub fn Choices.pick(edit self, count: Size) -> Size {
  require count >= 1

  // A choice that was made before is repeated, and a new one is recorded with all of its options.
  spec is_new = count > 1 and old @position == (old @made).size
  claim @made == if is_new { old @made + [Choice { taken: 0, count }] } else { old @made }
  claim @position == old @position + if count > 1 { 1 } else { 0 }
  claim result == if count > 1 { @made[old @position].taken } else { 0 }

  if count == 1 { return 0 }
  if @position == @made.size { @made.push(Choice { taken: 0, count }) }
  @position += 1
  @made[@position - 1].taken
}

// Moves on to the next reading, or returns false if that was the last.
pub fn Choices.advance(edit self) -> Bool {
  // It takes the next option of the last choice that has one, and forgets the choices after that.
  claim @position == 0
  claim result == any choice in old @made { choice.taken + 1 < choice.count }
  claim if result {
    last = @made.size - 1
    0 <= last < (old @made).size
      and @made[..last] == (old @made)[..last]
      and @made[last].taken == (old @made)[last].taken + 1
      and @made[last].count == (old @made)[last].count
      and every later in (old @made)[last + 1..] { later.taken + 1 == later.count }
  }

  @position = 0
  while @made.pop() is some(choice) {
    if choice.taken + 1 < choice.count {
      @made.push(Choice { ..choice, taken: choice.taken + 1 })
      return true
    }
  }

  false
}
