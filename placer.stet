// Moves each comment to just before the break that it waits for. That doesn't depend on the width,
// so it's done to the tokens before they're laid out.
//
// An annotation may cover both code and comments that wait. Among either, it only begins once it
// has something there to cover. It's only split by the waits in which it begins and ends, so the
// tokens that are added stay in proportion to the document.

import ./outline { Outline }
import ./tree { Token, Tree, Walk }

pub type Placer<A: Owned> {
  walk: Walk<A>,
  has_comments: Bool,
  // How many groups that no comment breaks are around the walk. They're always the innermost.
  kept_groups: Int = 0,
  // The annotations around the walk, outermost first.
  open: List<read A> = [],
  // How many of those have begun in the code.
  shown_depth: Int = 0,
  // How many are around the last comment that's waiting.
  held_depth: Int = 0,
  // How many are around every comment that's waiting. These don't begin again in `held`.
  shared_depth: Int = 0,
  // The comments that are waiting, with their annotations and the lines between them.
  held: Deque<Token<A>> = Deque(),
  // The tokens that have found their place.
  ready: Deque<Token<A>> = Deque(),
  // What's left of the last comment that was taken from `ready`.
  spelled: Deque<Token<A>> = Deque(),
}

pub fn Placer.new(tree: Tree<A>, outline: Outline) -> Placer<A> {
  Placer { walk: Walk.new(tree), has_comments: outline.has_comment() }
}

// rules.stet doesn't place comments yet, so this is only right for a document that has none.
pub spec fn Placer.remaining(self) -> [Token<A>] { @walk.remaining() }

pub fn Placer.next(edit self) -> Token<A>? {
  if not @has_comments { return @walk.next() }
  if @spelled.pop_front() is some(token) { return token }

  while @ready.is_empty() {
    if @walk.next() is some(token) {
      if @keeps(token) { @move(token) }
    } else if @held.is_empty() {
      return none
    } else {
      @land()
    }
  }

  token = try @ready.pop_front()
  :comment(marker, prose) = token else return token
  @spell(marker, prose)
  :text(marker)
}

// This is true once `next` has returned none, and may be sooner if no token is left.
pub fn Placer.is_finished(self) -> Bool {
  @walk.is_finished() and @held.is_empty() and @ready.is_empty() and @spelled.is_empty()
}

// False for both ends of a group that a comment lands in, since a broken group is the same as none.
fn Placer.keeps(edit self, token: Token<A>) -> Bool {
  if token is :group {
    if @walk.latest_group.must_break(not @held.is_empty()) { return false }
    @kept_groups += 1
  } else if token is :end_group {
    if @kept_groups == 0 { return false }
    @kept_groups -= 1
  }

  true
}

fn Placer.move(edit self, take token: Token<A>) {
  match token {
    // This mustn't give an annotation around just a comment a second span.
    :text(text) if text.is_empty() => {}
    :begin(annotation) => @open.push(annotation)
    :end(_) => @end_annotation()
    :comment(_, _) => @hold(token)
    :line(line) if line.takes_comments and not @held.is_empty() => {
      @land()
      @ready.push_back(:line(:hard))
    }
    :text(_) | :conditional(_, _) | :marker(_) | :line(_) => @show(token)
    :indent(_) | :end_indent | :group | :end_group => @ready.push_back(token)
  }
}

// Leaves a token where it was written.
fn Placer.show(edit self, take token: Token<A>) {
  @show_annotations(@open.size)
  @ready.push_back(token)
}

fn Placer.hold(edit self, take comment: Token<A>) {
  if @held.is_empty() {
    @shared_depth = @open.size
  } else {
    @held.push_back(:line(:hard))
    for at in @held_depth..@open.size { @held.push_back(:begin(@open[at])) }
  }

  @held_depth = @open.size
  @held.push_back(comment)
}

fn Placer.end_annotation(edit self) {
  depth = @open.size
  annotation = @open[depth - 1]
  has_comment = not @held.is_empty() and @held_depth == depth
  if @shown_depth == depth or not has_comment {
    @show(:end(annotation))
    @shown_depth -= 1
  }

  if has_comment {
    @held.push_back(:end(annotation))
    @held_depth -= 1
    if @shared_depth == depth {
      @held.push_front(:begin(annotation))
      @shared_depth -= 1
    }
  }

  _ = @open.pop()
}

fn Placer.land(edit self) {
  @show_annotations(@shared_depth)
  @ready.push_back(:line(:end_of_code))
  @ready.push_back(:indent(:to_column))
  while @held.pop_front() is some(token) { @ready.push_back(token) }
  @shown_depth = @held_depth
  @show(:end_indent)
}

// Begins or ends annotations, until the code is inside just the first `depth` of them.
fn Placer.show_annotations(edit self, depth: Int) {
  for at in @shown_depth..depth { @ready.push_back(:begin(@open[at])) }
  for at in reverse depth..@shown_depth { @ready.push_back(:end(@open[at])) }
  @shown_depth = depth
}

// Between two words is a group that starts another line if the second word would overflow.
fn Placer.spell(edit self, take marker: Str, take prose: Str) {
  for word in prose.words() {
    if not @spelled.is_empty() {
      @spelled.push_back(:group)
      @spelled.push_back(:line(:soft))
      @spelled.push_back(:marker(marker))
      @spelled.push_back(:end_group)
    }

    @spelled.push_back(:text(" "))
    @spelled.push_back(:text(word))
  }
}
