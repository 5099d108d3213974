// How a document's comments lie among its possible breaks. It's kept as the document is built, so
// that nothing has to read through a group to tell whether a comment breaks it.

pub data Outline {
  has_break: Bool = false,
  // Whether a break comes after a comment.
  has_awaited_break: Bool = false,
  // Whether a comment has no break after it.
  ends_waiting: Bool = false,
}

// The outline of this document and then another.
pub fn Outline.followed_by(self, next: Outline) -> Outline {
  Outline {
    has_break: @has_break or next.has_break,
    has_awaited_break: @has_awaited_break or next.must_break(@ends_waiting),
    ends_waiting: next.waits_after(@ends_waiting),
  }
}

// Whether a comment lands in the document, given whether one is waiting where it begins.
pub fn Outline.must_break(self, is_waiting: Bool) -> Bool {
  @has_awaited_break or (is_waiting and @has_break)
}

// Whether a comment is waiting where it ends.
pub fn Outline.waits_after(self, is_waiting: Bool) -> Bool {
  @ends_waiting or (is_waiting and not @has_break)
}

pub fn Outline.has_comment(self) -> Bool { @has_awaited_break or @ends_waiting }
