// Moves each comment to just before the break that it waits for. That doesn't depend on the width,
// so it's done to the tokens before they're laid out.

import ./outline { Outline }
import ./tree { Token, Tree, Walk }

pub type Placer<A: Owned> {
  walk: Walk<A>,
  has_comments: Bool,
  // How many groups that no comment breaks are around the walk. They're always the innermost.
  kept_groups: Int = 0,
  // The comments that are waiting.
  held: Deque<Token<A>> = Deque(),
  // The tokens that come next.
  ready: Deque<Token<A>> = Deque(),
}

pub fn Placer.new(tree: Tree<A>, outline: Outline) -> Placer<A> {
  Placer { walk: Walk.new(tree), has_comments: outline.has_comment() }
}

// rules.stet doesn't place comments yet, so this is only right for a document that has none.
pub spec fn Placer.remaining(self) -> [Token<A>] { @walk.remaining() }

pub fn Placer.next(edit self) -> Token<A>? {
  if not @has_comments { return @walk.next() }

  while @ready.is_empty() {
    if @walk.next() is some(token) {
      if @keeps(token) { @move(token) }
    } else if @held.is_empty() {
      return none
    } else {
      @land()
    }
  }

  token = try @ready.pop_front()
  if token is :comment(content) { :text(content) } else { token }
}

// This is true once `next` has returned none, and may be sooner if no token is left.
pub fn Placer.is_finished(self) -> Bool {
  @walk.is_finished() and @held.is_empty() and @ready.is_empty()
}

// False for both ends of a group that a comment lands in, since a broken group is the same as none.
fn Placer.keeps(edit self, token: Token<A>) -> Bool {
  if token is :group {
    if @walk.latest_group.must_break(not @held.is_empty()) { return false }
    @kept_groups += 1
  } else if token is :end_group {
    if @kept_groups == 0 { return false }
    @kept_groups -= 1
  }

  true
}

fn Placer.move(edit self, take token: Token<A>) {
  match token {
    :comment(_) => {
      if not @held.is_empty() { @held.push_back(:line(:hard)) }
      @held.push_back(token)
    }
    :line(line) if line.takes_comments and not @held.is_empty() => {
      @land()
      @ready.push_back(:line(:hard))
    }
    else => @ready.push_back(token)
  }
}

fn Placer.land(edit self) {
  @ready.push_back(:line(:end_of_code))
  @ready.push_back(:indent(:to_column))
  while @held.pop_front() is some(token) { @ready.push_back(token) }
  @ready.push_back(:end_indent)
}
