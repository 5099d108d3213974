// How a document's comments lie among its possible breaks, and whether it has any text. It's kept
// as the document is built, so that nothing has to read through a group to tell whether a comment
// breaks it, or through a list's item to tell whether it's an element.

pub data Outline {
  has_break: Bool = false,
  // Whether a break comes after a comment.
  has_awaited_break: Bool = false,
  // Whether a comment has no break after it.
  ends_waiting: Bool = false,
  // Whether any text, or either side of any conditional text, isn't empty.
  has_text: Bool = false,
}

// The outline of this document and then another.
pub fn Outline.followed_by(self, next: Outline) -> Outline {
  Outline {
    has_break: @has_break or next.has_break,
    has_awaited_break: @has_awaited_break or next.must_break(@ends_waiting),
    ends_waiting: next.waits_after(@ends_waiting),
    has_text: @has_text or next.has_text,
  }
}

// Whether a comment lands in the document, given whether one is waiting where it begins.
pub fn Outline.must_break(self, is_waiting: Bool) -> Bool {
  @has_awaited_break or (is_waiting and @has_break)
}

// Whether a comment is waiting where it ends.
pub fn Outline.waits_after(self, is_waiting: Bool) -> Bool {
  @ends_waiting or (is_waiting and not @has_break)
}

pub fn Outline.has_comment(self) -> Bool { @has_awaited_break or @ends_waiting }
