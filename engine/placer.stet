// Moves each comment to just before the break that it waits for. That doesn't depend on the width,
// so it's done to the tokens before they're laid out.
//
// An annotation may cover both code and comments that wait. Among either, it only begins once it
// has something there to cover. It's only split by the waits in which it begins and ends, so the
// tokens that are added stay in proportion to the document.

import ../definitions/placing {
  Wait, crossing, landing, moved, placed, released, spelled, spelled_words, wait_after,
  wait_after_end, without_broken_groups,
}
import ./proofs/summary_is_true { summary_is_true }
import ./root { Root }
import ./tree { Token }
import ./walk { Walk }

pub type Placer<A: Owned> {
  walk: Walk<A>,
  has_comments: Bool,
  // How many groups that no comment breaks are around the walk. They're always the innermost.
  unbroken_depth: Int = 0,
  // The annotations around the walk, outermost first.
  open: List<read A> = [],
  // How many of those have begun in the code.
  shown_depth: Int = 0,
  // How many are around the last comment that's waiting.
  held_depth: Int = 0,
  // How many are around every comment that's waiting. These don't begin again in `held`.
  shared_depth: Int = 0,
  // The comments that are waiting, with their annotations and the lines between them.
  held: Deque<Token<A>> = Deque(),
  // The tokens that have found their place.
  ready: Deque<Token<A>> = Deque(),
  // What's left of the last comment that was taken from `ready`.
  rest_of_comment: Deque<Token<A>> = Deque(),
}
  claim 0 <= @shown_depth <= @open.size
  claim @held.is_empty() or 0 <= @shared_depth <= @held_depth <= @open.size

pub fn Placer.new(root: Root<A>) -> Placer<A> {
  claim identical(result.remaining(), placed(root.tokens()))

  proof summary_is_true(root.tree.value, [], 1, false)
  Placer { walk: Walk.new(root), has_comments: root.summary.has_comment() }
}

pub spec fn Placer.remaining(self) -> [Token<A>] {
  if not @has_comments { return @walk.remaining() }
  @rest_of_comment.items() + spelled(@unspelled())
}

spec fn Placer.unspelled(self) -> [Token<A>] {
  @ready.items() + moved(
    without_broken_groups(@walk.remaining(), not @held.is_empty(), @unbroken_depth),
    @wait(),
  )
}

spec fn Placer.wait(self) -> Wait<A> {
  Wait {
    held: @held.items(),
    open: @open,
    shown_depth: @shown_depth,
    held_depth: @held_depth,
    shared_depth: @shared_depth,
  }
}

// Whether all that has changed since `before` is that these tokens are ready, and this is the wait.
spec fn Placer.has_released(self, before: Placer<A>, tokens: [Token<A>], wait: Wait<A>) -> Bool {
  identical(@ready.items(), before.ready.items() + tokens)
    and identical(@wait(), wait)
    and identical(@walk, before.walk)
    and identical(@rest_of_comment, before.rest_of_comment)
    and @has_comments == before.has_comments
    and @unbroken_depth == before.unbroken_depth
}

pub fn Placer.next(edit self) -> Token<A>? {
  claim identical(
    (old self).remaining(),
    if result is some(token) { [token] + @remaining() } else { [] },
  )
  claim if result is none { @remaining().is_empty() }

  if not @has_comments { return @walk.next() }
  if @rest_of_comment.pop_front() is some(token) { return token }

  token = try @next_moved()
  :comment(marker, prose) = token else return token
  @spell(marker, prose)
  :text(marker)
}

// Returns the next token, with a comment still in one piece.
fn Placer.next_moved(edit self) -> Token<A>? {
  claim identical(
    (old self).unspelled(),
    if result is some(token) { [token] + @unspelled() } else { [] },
  )
  claim if result is none { @unspelled().is_empty() }
  claim identical(@rest_of_comment, old @rest_of_comment) and @has_comments == old @has_comments

  while @ready.is_empty() {
    decreases (@walk.remaining().size, @held.size)
    invariant identical(@unspelled(), (old self).unspelled())
    invariant identical(@rest_of_comment, old @rest_of_comment)
      and @has_comments == old @has_comments

    if @walk.next() is some(token) {
      if @passes_on(token) { @move(token) }
    } else if @held.is_empty() {
      return none
    } else {
      @land()
    }
  }

  @ready.pop_front()
}

// This is true once `next` has returned none, and may be sooner if no token is left.
pub fn Placer.is_finished(self) -> Bool {
  claim if result { @remaining().is_empty() }

  @walk.is_finished() and @held.is_empty() and @ready.is_empty() and @rest_of_comment.is_empty()
}

// False for both ends of a group that a comment lands in, since a broken group is the same as none.
fn Placer.passes_on(edit self, token: Token<A>) -> Bool {
  if token is :group {
    if @walk.latest_group.has_landing(not @held.is_empty()) { return false }
    @unbroken_depth += 1
  } else if token is :end_group {
    if @unbroken_depth == 0 { return false }
    @unbroken_depth -= 1
  }

  true
}

fn Placer.move(edit self, take token: Token<A>) {
  spec wait = (old self).wait()
  claim @has_released(old self, released(old token, wait), wait_after(old token, wait))

  match token {
    // This mustn't give an annotation around just a comment a second span.
    :text(text) if text.is_empty() => {}
    :begin(annotation) => @open.push(annotation)
    :end(annotation) => @end_annotation(annotation)
    :comment(_, _) => @hold(token)
    :line(line) if line.takes_comments and not @held.is_empty() => {
      @land()
      @ready.push_back(:line(:hard))
    }
    :text(_) | :conditional(_, _) | :marker(_) | :line(_) => @show(token)
    :indent(_) | :end_indent | :group | :end_group => @ready.push_back(token)
  }
}

// Leaves a token where it was written.
fn Placer.show(edit self, take token: Token<A>) {
  @show_annotations(@open.size)
  @ready.push_back(token)
}

fn Placer.hold(edit self, take comment: Token<A>) {
  require comment is :comment(_, _)
  claim @has_released(old self, [], wait_after(old comment, (old self).wait()))

  if @held.is_empty() {
    @shared_depth = @open.size
  } else {
    @held.push_back(:line(:hard))
    for at in @held_depth..@open.size {
      invariant identical(
        @held.items() + crossing(@open, at, @open.size),
        (old @held).items() + [:line(:hard)] + crossing(@open, @held_depth, @open.size),
      )

      @held.push_back(:begin(@open[at]))
    }
  }

  @held_depth = @open.size
  @held.push_back(comment)
}

fn Placer.end_annotation(edit self, annotation: A) {
  from annotation
  require not @open.is_empty()
  spec wait = (old self).wait()
  claim @has_released(old self, released(:end(annotation), wait), wait_after_end(annotation, wait))

  depth = @open.size
  has_comment = not @held.is_empty() and @held_depth == depth
  if @shown_depth == depth or not has_comment {
    @show(:end(annotation))
    @shown_depth -= 1
  }

  if has_comment {
    @held.push_back(:end(annotation))
    @held_depth -= 1
    if @shared_depth == depth {
      @held.push_front(:begin(annotation))
      @shared_depth -= 1
    }
  }

  _ = @open.pop()
}

fn Placer.land(edit self) {
  require not @held.is_empty()
  spec wait = (old self).wait()
  claim @has_released(old self, landing(wait), Wait { ..wait, held: [], shown_depth: @open.size })

  @show_annotations(@shared_depth)
  @ready.push_back(:line(:end_of_code))
  @ready.push_back(:indent(:to_column))
  spec landed = @ready.items() + @held.items()
  while @held.pop_front() is some(token) {
    decreases @held.size
    invariant identical(@ready.items() + @held.items(), landed)

    @ready.push_back(token)
  }

  @shown_depth = @held_depth
  @show(:end_indent)
}

// Begins or ends annotations, until the code is inside just the first `depth` of them.
fn Placer.show_annotations(edit self, depth: Int) {
  require 0 <= depth <= @open.size
  spec wait = (old self).wait()
  spec tokens = crossing(wait.open, wait.shown_depth, depth)
  claim @has_released(old self, tokens, Wait { ..wait, shown_depth: depth })

  while @shown_depth != depth {
    decreases max(depth - @shown_depth, @shown_depth - depth)
    invariant identical(
      @ready.items() + crossing(@open, @shown_depth, depth),
      (old @ready).items() + tokens,
    )

    if @shown_depth < depth {
      @ready.push_back(:begin(@open[@shown_depth]))
      @shown_depth += 1
    } else {
      @shown_depth -= 1
      @ready.push_back(:end(@open[@shown_depth]))
    }
  }
}

// Between two words is a group that starts another line if the second word would overflow.
fn Placer.spell(edit self, take marker: Str, take prose: Str) {
  require @rest_of_comment.is_empty()
  spec tokens = spelled_words<A>(old marker, (old prose).word_list(), true)
  claim identical(@rest_of_comment.items(), tokens)
  claim identical(@unspelled(), (old self).unspelled()) and @has_comments == old @has_comments

  for word in prose.words() {
    invariant identical(
      @rest_of_comment.items()
        + spelled_words<A>(marker, _rest.remaining(), @rest_of_comment.is_empty()),
      tokens,
    )

    if not @rest_of_comment.is_empty() {
      @rest_of_comment.push_back(:group)
      @rest_of_comment.push_back(:line(:soft))
      @rest_of_comment.push_back(:marker(marker))
      @rest_of_comment.push_back(:end_group)
    }

    @rest_of_comment.push_back(:text(" "))
    @rest_of_comment.push_back(:text(word))
  }
}
