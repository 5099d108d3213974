// Remembers what the tokens that were read by the last search say about the rest of their line, so
// that later decisions only search again if they have to read further.

import ../proofs/positions { needed_at, pass_one_token, skip_flat_group }
import ../ruler { Ruler }
import ../tree { Token }
import ./bounds { Bounds }
import ./queue { Queue }

pub type SavedBounds {
  // The position of the first token that was still unread after the last search.
  searched_to: Int = 0,
  // Bounds on the rest of the line from that position, from the one before it, and so on.
  known: List<Bounds> = [Bounds {}],
}
  claim @known.size > 0

pub fn SavedBounds.new() -> SavedBounds { SavedBounds {} }

pub spec fn SavedBounds.are_true_of<A: Owned>(self, queue: Queue<A>) -> Bool {
  @searched_to <= queue.end and are_bounds(@known, @searched_to, queue.all, queue.ruler)
}

// Drops the bounds, so that they're worked out again from all that's now been read.
pub fn SavedBounds.restart<A: Owned>(edit self, queue: Queue<A>) {
  claim @are_true_of(queue)

  @searched_to = queue.end
  @known.clear()
  @known.push(if queue.is_finished() { Bounds.zero() } else { Bounds {} })
}

// Returns bounds on the rest of the line from a position. Between two searches, this works out each
// position's bounds at most once.
pub fn SavedBounds.work_out<A: Owned>(edit self, at: Int, queue: Queue<A>) -> Bounds {
  require queue.start <= at
  spec is_sound = (old self).are_true_of(queue) and queue.knows_group_ends()
  claim if is_sound {
    @are_true_of(queue) and result.hold(needed_at(queue.all, at, queue.ruler))
  }

  while @searched_to - @known.size >= at {
    decreases @searched_to - @known.size

    @known.push(@next_bounds(queue))
  }

  @known_at(at)
}

// The bounds at the last position that has none yet, from those after it.
fn SavedBounds.next_bounds<A: Owned>(self, queue: Queue<A>) -> Bounds {
  require queue.start <= @searched_to - @known.size < queue.end
  claim if @are_true_of(queue) and queue.knows_group_ends() {
    result.hold(needed_at(queue.all, @searched_to - @known.size, queue.ruler))
  }

  at = @searched_to - @known.size
  entry = queue.at(at)
  if entry.item.token is :line(_) { return Bounds.zero() }
  proof pass_one_token(queue.all, at, queue.ruler)
  broken = @known_at(at + 1).plus(entry.item.broken)
  if entry.item.token is not :group { return broken }

  proof skip_flat_group(queue.all, at + 1, 1, queue.ruler)
  if entry.link is :group_end(end) {
    return broken.narrower(@known_at(end + 1).plus(queue.at(end).before.flat - entry.before.flat))
  }

  broken.narrower(Bounds { least: queue.totals.flat - entry.before.flat })
}

// Nothing is known of a position that's past the last search.
fn SavedBounds.known_at(self, at: Int) -> Bounds {
  if at > @searched_to { Bounds {} } else { @known[@searched_to - at] }
}

// Whether these hold at the position `last`, at the one before it, and so on.
spec fn are_bounds<A: Owned>(bounds: [Bounds], last: Int, all: [Token<A>], ruler: Ruler) -> Bool {
  opaque

  every i, known in bounds { known.hold(needed_at(all, last - i, ruler)) }
}
