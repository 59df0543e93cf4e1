// Steps through the rival readings of a phrase, like an odometer.
//
// The phrase is read once for each rival, and the reader calls `pick` wherever it has a choice. So
// a rival costs one pass over the phrase, however many others there are.

type Choice { taken: Size, count: Size }

pub type Choices { made: List<Choice> = [], position: Size = 0 }

pub fn Choices.new() -> Choices { Choices {} }

// Returns which of `count` options this reading takes. The first reading takes option 0 everywhere.
pub fn Choices.pick(edit self, count: Size) -> Size {
  require count >= 1

  if count == 1 { return 0 }
  if @position == @made.size { @made.push(Choice { taken: 0, count }) }
  @position += 1
  @made[@position - 1].taken
}

// Moves on to the next reading, or returns false if that was the last.
pub fn Choices.advance(edit self) -> Bool {
  @position = 0
  while @made.pop() is some(choice) {
    if choice.taken + 1 < choice.count {
      @made.push(Choice { ..choice, taken: choice.taken + 1 })
      return true
    }
  }

  false
}
