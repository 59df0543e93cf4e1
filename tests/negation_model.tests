// A model finds each way for the negations to end. It then writes the phrase with a marker for each
// group, and has that read with a table that has no negating words.

import prose_lists { Vocabulary }
import ./helpers { readings, sequences, without_negations }

table Gap     | text: Str | can_end: Bool | has_or: Bool {
  comma       | ","       | true          | false
  and_word    | " and"    | true          | false
  or_word     | " or"     | false         | true
  comma_or    | ", or"    | true          | true
  nor_word    | " nor"    | false         | false
  semicolon   | ";"       | false         | false
  except_word | " except" | false         | false
}

// An item is its number, with `before` in front. A word after an item's words follows an "x".
table Form      | before: Str   | follows: Bool | has_colon: Bool {
  plain         | ""            | false         | false
  no            | "no "         | false         | false
  no_colon      | "no: "        | false         | true
  without       | "x without "  | true          | false
  without_colon | "x without: " | true          | true
}

// The first slot's gap is ignored.
data Slot { gap: Gap, form: Form }

// `may_reach` says which slots a negation from an earlier one is allowed to cover.
data Model { slots: List<Slot>, has_either: Bool, may_reach: List<Bool> }

// The slots that one negation covers.
data Cover { start: Int, end: Int }

fn Slot.ends_exception(self) -> Bool {
  @gap == :semicolon or (@gap is :comma | :and_word and @form is :no | :no_colon)
}

fn Model.is_excepted(self, at: Int) -> Bool {
  last = @slots[1..at + 1].last_where(slot => slot.gap == :except_word or slot.ends_exception())
  last?.gap == :except_word
}

fn Model.skip_excepted(self, start: Int) -> Int {
  var end = start
  while end < @slots.size and @is_excepted(end) { end += 1 }
  end
}

// Whether the exception at this slot ends before the phrase does, and not at a negation.
fn Model.goes_on(self, at: Int) -> Bool { @slots.get(@skip_excepted(at))?.gap == :semicolon }

fn Model.negates(self, at: Int) -> Bool {
  slot = @slots[at]
  is_at_start = at == 0 or slot.gap != :nor_word
  slot.form != :plain and not @is_excepted(at) and (slot.form.follows or is_at_start)
}

fn Model.last_or(self) -> Int? {
  @slots[1..].find_last_where(slot => slot.gap.has_or).map(at => at + 1)
}

fn Model.farthest(self, start: Int, is_waiting: Bool) -> Int {
  form = @slots[start].form
  for at in start + 1..@slots.size {
    slot = @slots[at]
    if not @may_reach[at] or (slot.gap == :except_word and not (form.has_colon and @goes_on(at))) {
      return at
    }

    if form.has_colon { continue }
    is_next = @negates(at) and slot.gap != :nor_word and (form.follows or not slot.form.follows)
    if slot.gap == :semicolon or is_next or (is_waiting and at == @last_or()) { return at }
  }

  @slots.size
}

fn Model.ends(self, start: Int, is_waiting: Bool) -> List<Int> {
  form = @slots[start].form
  farthest = @farthest(start, is_waiting)
  var ends: List<Int> = [farthest]
  if form.has_colon { return ends }

  for at in reverse start + 1..farthest {
    left = @slots[at..farthest]
    is_too_soon = left.any(slot => slot.gap == :nor_word or (slot.gap.has_or and not form.follows))
    if @slots[at].gap.can_end and not is_too_soon { ends.push(at) }
  }

  // The first rival covers what a colon would in another.
  for at in ends[ends.size - 1]..farthest {
    to_end = @farthest(at, is_waiting: false)
    if @slots[at].form.has_colon and to_end > ends[0] { ends.insert(0, to_end) }
  }

  ends
}

// Returns the negations of each rival, from the slot at `start` on.
fn Model.rivals(self, start: Int, was_waiting: Bool) -> List<List<Cover>> {
  if start == @slots.size { return [[]] }
  is_waiting = was_waiting and (start == 0 or not @slots[start].gap.has_or)
  if not @negates(start) { return @rivals(start + 1, is_waiting) }
  @ends(start, is_waiting)
    .flat_map(end => @rivals(end, is_waiting).map(later => [Cover { start, end }] + later))
}

fn Model.gap_text(self, at: Int) -> Text {
  if at > 0 { "{@slots[at].gap.text} " } else if @has_either { "either " } else { "" }
}

fn Model.text(self, start: Int, end: Int) -> Text {
  List
    .filled_by(end - start, n => "{@gap_text(start + n)}{@slots[start + n].form.before}{start + n}")
    .join("")
}

// Returns the readings of `subject` with any exception that begins at `start`.
fn Model.with_exception(self, subject: Str, start: Int, plain: Vocabulary) -> List<Text> {
  end = @skip_excepted(start)
  if end == start { return [subject] }
  readings("G{@text(start, end)}", plain).map(reading => reading.replace("G", subject))
}

// Returns the readings of a none-of group. An exception that's next is its own, and one inside it
// stays with the item before.
fn Model.group(self, cover: Cover, plain: Vocabulary) -> List<Text> {
  var lists: List<Text> = ["{cover.start}"]
  for at in cover.start + 1..cover.end {
    if @is_excepted(at) { continue }
    if @is_excepted(at - 1) {
      start =
        @slots[..at].find_last_where(slot => slot.gap == :except_word) else panic("it has one")
      lists = lists.flat_map(list => @with_exception(list, start, plain))
    }

    lists = lists.map(list => "{list} | {@slots[at].form.before}{at}")
  }

  group = lists.flat_map(list => @with_exception("none({list})", cover.end, plain))
  if @slots[cover.start].form.follows { group.map(text => "x details({text})") } else { group }
}

fn Model.readings(self, covers: [Cover], plain: Vocabulary) -> List<Text> {
  var outer = "", groups = List<List<Text>>(), at = 0, items_have_own = false
  while at < @slots.size {
    if @slots[at].gap == :semicolon { items_have_own = false }
    if covers.first_where(other => other.start == at) is some(cover) {
      outer.add("{@gap_text(at)}<{groups.size}>")
      groups.push(@group(cover, plain))
      at = @skip_excepted(cover.end)
      if at > cover.end { items_have_own = true }
    } else if @is_excepted(at) {
      // Brackets give an exception to the item before it.
      end = @skip_excepted(at)
      if @slots.get(end) is some(next) and next.gap != :semicolon { items_have_own = true }
      outer.add(if items_have_own { " ({@text(at, end)})" } else { @text(at, end) })
      at = end
    } else {
      outer.add(@text(at, at + 1))
      at += 1
    }
  }

  var found = readings(outer, plain)
  for index, group in groups {
    found = found.flat_map(text => group.map(reading => text.replace("<{index}>", reading)))
  }

  found
}

fn check(slots: [Slot], has_either: Bool, words: Vocabulary, plain: Vocabulary) {
  var model = Model { slots, has_either, may_reach: slots.map(_ => true) }
  longest = model.rivals(0, has_either)[0]
  model.may_reach =
    List.filled_by(slots.size, at => longest.any(cover => cover.start < at < cover.end))

  // The rivals for one set of ends come together, in any order.
  phrase = model.text(0, slots.size)
  var found = readings(phrase, words)
  for covers in model.rivals(0, has_either) {
    expected = model.readings(covers, plain).sorted()
    expect (phrase, found.first_items(expected.size).sorted()) == (phrase, expected)
    found.remove_range(0, expected.size)
  }

  expect (phrase, found) == (phrase, [])
}

// The model of exceptions says where else a list resumes, so in these each exception ends before
// the next begins.
fn has_single_exceptions(slots: [Slot]) -> Bool {
  slots[1..].split_where(Slot.ends_exception)
    .all(stretch => stretch.count(slot => slot.gap == :except_word) <= 1)
}

fn slots_with(gaps: [Gap]) -> List<Slot> {
  gaps.flat_map(gap => Form.all.map(form => Slot { gap, form }))
}

test "every phrase of up to four items has the model's rivals, in its order" {
  set_time_limit(120s)
  (words, plain) = (Vocabulary.english(), without_negations())
  first = Slot { gap: :comma, form: each(Form.all) }
  for rest in sequences(slots_with(Gap.all), up_to: 3) {
    slots = [first] + rest
    if has_single_exceptions(slots) { check(slots, has_either: false, words, plain) }
  }
}

const pair_gaps: List<Gap> = [:comma, :and_word, :or_word, :comma_or]

test "so does every one of up to five that begins with either" {
  set_time_limit(120s)
  (words, plain) = (Vocabulary.english(), without_negations())
  first = Slot { gap: :comma, form: each(Form.plain, Form.no, Form.without) }
  for rest in sequences(slots_with(pair_gaps).filter(slot => not slot.form.has_colon), up_to: 4) {
    if rest.any(slot => slot.gap.has_or) { check([first] + rest, has_either: true, words, plain) }
  }
}

type Slots = List<Slot> where 1 <= it.size <= 7

test "so do longer phrases" (slots: Slots) {
  if has_single_exceptions(slots) {
    check(slots, has_either: false, Vocabulary.english(), without_negations())
  }
}
