// Links the end of each group to the next *stop*. That's a line, or conditional text with no line
// between it and the start of a group. Up to a stop, it makes no difference which later groups are
// flat, so the totals alone say how wide that much of the line is.

import ../proofs/positions { follows_new_group, next_stop }
import ../tree { Token }
import ./queue { Queue }

pub type Stops {
  // Whether a group has begun since the last line.
  has_new_group: Bool = false,
  // The positions of the ends of groups since the last stop.
  recent_ends: List<Int> = [],
}

pub fn Stops.new() -> Stops { Stops {} }

// Whether each end of a group before the position `unseen` has its link, or is still recent.
pub spec fn Stops.have_seen<A: Owned>(self, queue: Queue<A>, unseen: Int) -> Bool {
  opaque

  @has_new_group == follows_new_group(queue.all, unseen)
    and are_recent(@recent_ends, queue.all, unseen)
    and every i, entry in queue.entries {
      at = queue.start + i
      if entry.item.token is :end_group {
        if entry.link is :next_stop(stop) {
          at < stop < unseen and next_stop(queue.all, at + 1) == stop
        } else {
          at >= unseen or @recent_ends.has(at)
        }
      }
    }
}

// Takes account of the token that the queue has just read.
pub fn Stops.see<A: Owned>(edit self, token: Token<A>, edit queue: Queue<A>) {
  claim queue.only_read_since(old queue) and queue.end == old queue.end
  claim if (old self).have_seen(old queue, queue.end - 1) and queue.ends_with(token) {
    @have_seen(queue, queue.end) and queue.only_linked_since(old queue, :end_group)
  }

  at = queue.end - 1
  if token is :end_group { @recent_ends.push(at) }
  if token is :line(_) or (token is :conditional(_, _) and @has_new_group) {
    link_to_stop(@recent_ends, at, edit queue)
    @recent_ends.clear()
  }

  if token is :group | :line(_) { @has_new_group = token is :group }
}

fn link_to_stop<A: Owned>(ends: [Int], stop: Int, edit queue: Queue<A>) {
  claim queue.only_read_since(old queue) and queue.end == old queue.end
  claim every i, entry in queue.entries {
    entry.link
      == if ends.has(queue.start + i) { :next_stop(stop) } else { (old queue).entries[i].link }
  }

  for end in ends { queue.set_link(end, :next_stop(stop)) }
}

// Whether these are ends of groups, with no stop between them and the position `unseen`.
spec fn are_recent<A: Owned>(ends: [Int], all: [Token<A>], unseen: Int) -> Bool {
  opaque

  every end in ends {
    0 <= end < unseen <= all.size
      and all[end] is :end_group
      and next_stop(all, end + 1) == next_stop(all, unseen)
  }
}
