// Names the kinds of mark that can come between two words.

pub fn is_stop(char: Char) -> Bool { char is '.' | '?' | '!' | '…' }

// A straight mark may open a quotation or close one.
pub fn is_straight_quote(char: Char) -> Bool { char is '"' | '\'' }

pub fn is_only_opening_quote(char: Char) -> Bool { char is '“' | '‘' | '«' | '„' }

pub fn may_close_quote(char: Char) -> Bool { is_straight_quote(char) or char is '”' | '’' }

// Whether it may close a quotation, a bracket or emphasis.
pub fn is_closing_mark(char: Char) -> Bool {
  may_close_quote(char) or char is ')' | ']' | '*' | '_'
}
