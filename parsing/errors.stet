// Why a phrase can't be read. Each case holds the offset of an opening mark.

// Guessing where an unclosed mark ends could split a passage, or merge items that are separate.
pub type ParseError = unclosed_quote(Size)

pub ParseError is Shown {
  fn text(self) -> Text {
    match self {
      :unclosed_quote(at) => "the quotation mark at byte {at} is never closed"
    }
  }
}
