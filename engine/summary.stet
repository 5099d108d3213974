// What's known of a document without reading through it. It's worked out as the document is built,
// so that `group`, the placer and `comma_list` each get their answer at once, however deep it is.

pub data Summary {
  // Whether it has a hard line, or a newline in its text.
  has_forced_line: Bool = false,
  // Whether it has a line or conditional text that no group inside it decides.
  has_undecided: Bool = false,
  // Whether it has a break, which is a line that a comment can wait for.
  has_break: Bool = false,
  // Whether a break comes after a comment.
  has_awaited_break: Bool = false,
  // Whether a comment has no break after it.
  ends_waiting: Bool = false,
  // Whether any text, or either side of any conditional text, isn't empty.
  has_text: Bool = false,
}

// The summary of this document and then another.
pub fn Summary.followed_by(self, next: Summary) -> Summary {
  Summary {
    has_forced_line: @has_forced_line or next.has_forced_line,
    has_undecided: @has_undecided or next.has_undecided,
    has_break: @has_break or next.has_break,
    has_awaited_break: @has_awaited_break or next.has_landing(@ends_waiting),
    ends_waiting: next.waits_after(@ends_waiting),
    has_text: @has_text or next.has_text,
  }
}

// What a group around a document would have to decide.
pub type Choice =
  // Nothing, since any lines and conditional text belong to groups inside it.
  | nothing
  | flat_or_broken
  // Nothing, since it has a forced line.
  | must_break

pub fn Summary.choice(self) -> Choice {
  if @has_forced_line { :must_break } else if @has_undecided { :flat_or_broken } else { :nothing }
}

// Whether a comment lands in the document, given whether one is waiting where it begins.
pub fn Summary.has_landing(self, is_waiting: Bool) -> Bool {
  @has_awaited_break or (is_waiting and @has_break)
}

// Whether a comment is waiting where it ends.
pub fn Summary.waits_after(self, is_waiting: Bool) -> Bool {
  @ends_waiting or (is_waiting and not @has_break)
}

pub fn Summary.has_comment(self) -> Bool { @has_awaited_break or @ends_waiting }
