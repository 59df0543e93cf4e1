// Why a phrase can't be read. Each case holds a byte offset in the phrase.

// How deep brackets can nest, and how deep conjunctions can within one pair of them. Trees are
// walked by recursion, and this keeps a hostile phrase from using up the stack.
pub const max_nesting = 100

// How many times the size of the phrase a reading's items can borrow through hyphens. Each item has
// its own copy, and this keeps a hostile phrase from using up the memory.
pub const max_borrowing = 100

// Guessing where an unclosed mark ends could split a passage, or merge items that are separate.
pub type ParseError =
  | unclosed_quote(Size)
  | unclosed_bracket(Size)
  | too_deep(Size)
  | too_much_shared(Size)

pub ParseError is Shown {
  fn text(self) -> Text {
    match self {
      :unclosed_quote(at) => "the quotation mark at byte {at} is never closed"
      :unclosed_bracket(at) => "the bracket at byte {at} is never closed"
      :too_deep(at) => "the list is nested more than {max_nesting} deep at byte {at}"
      :too_much_shared(at) =>
        "items share more than {max_borrowing} times the phrase's size at byte {at}"
    }
  }
}
