// Links the start of each group to its end, so that a group that's nested in many others isn't
// scanned for each.

import ../proofs/positions { group_end, groups_end, is_group_end }
import ../tree { Token }
import ./queue { Queue }

pub type OpenGroups {
  // The positions of the groups whose ends haven't been read, outermost first.
  starts: List<Int> = [],
}

pub fn OpenGroups.new() -> OpenGroups { OpenGroups {} }

// Whether each group that starts before the position `unseen` has its link, or is still open.
pub spec fn OpenGroups.have_seen<A: Owned>(self, queue: Queue<A>, unseen: Int) -> Bool {
  opaque

  are_open(@starts, queue.all, unseen) and every i, entry in queue.entries {
    at = queue.start + i
    if entry.item.token is :group {
      if entry.link is :group_end(end) {
        end < unseen and is_group_end(queue.all, at, end)
      } else {
        at >= unseen or @starts.has(at)
      }
    }
  }
}

// Takes account of the token that the queue has just read.
pub fn OpenGroups.see<A: Owned>(edit self, token: Token<A>, edit queue: Queue<A>) {
  claim queue.only_read_since(old queue) and queue.end == old queue.end
  claim if (old self).have_seen(old queue, queue.end - 1) and queue.ends_with(token) {
    @have_seen(queue, queue.end) and queue.only_linked_since(old queue, :group)
  }

  at = queue.end - 1
  if token is :group { @starts.push(at) }
  if token is :end_group and @starts.pop() is some(start) { queue.set_link(start, :group_end(at)) }
}

// A group's link is to its end, and one with no link doesn't end among the tokens that were read.
pub proof fn link_is_true<A: Owned>(groups: OpenGroups, queue: Queue<A>, start: Int) {
  require groups.have_seen(queue, queue.end)
  require queue.start <= start < queue.end and queue.all[start] is :group
  claim if queue.entries[start - queue.start].link is :group_end(end) {
    start < end < queue.end
      and queue.all[end] is :end_group
      and group_end(queue.all, start + 1) == end + 1
  } else {
    group_end(queue.all, start + 1) >= queue.end
  }
}

// Whether these are the groups around the position `unseen`, outermost first.
spec fn are_open<A: Owned>(starts: [Int], all: [Token<A>], unseen: Int) -> Bool {
  opaque

  every i, start in starts {
    0 <= start < unseen <= all.size
      and all[start] is :group
      and group_end(all, start + 1) == groups_end(all, unseen, starts.size - i)
  }
}
