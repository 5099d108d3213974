// The tokens that have been read ahead of the printer, with running totals of their widths, as in
// Oppen's algorithm. Each text is measured once, and the width of any run of tokens is the
// difference between two totals.

import ../../definitions/placing { placed }
import ../../definitions/rules { token_width }
import ../placer { Placer }
import ../proofs/positions { broken_total_at, flat_total_at, group_end, is_group_end }
import ../root { Root }
import ../ruler { Ruler }
import ../tree { Token }

// A token, and its width in a flat group and in a broken one.
pub data Measured<A: Owned> { token: Token<A>, flat: Int, broken: Int }

pub spec fn Measured.measures(self, token: Token<A>, ruler: Ruler) -> Bool {
  identical(@token, token)
    and @flat == token_width(token, true, ruler.measure)
    and @broken == token_width(token, false, ruler.measure)
}

// The width of the tokens so far if they were all flat, and if they were all broken.
pub data Totals { flat: Int = 0, broken: Int = 0 }

spec fn Totals.are_true_at<A: Owned>(self, at: Int, all: [Token<A>], ruler: Ruler) -> Bool {
  @flat == flat_total_at(all, at, ruler) and @broken == broken_total_at(all, at, ruler)
}

// The position of a later token, which lets a decision step over those between.
pub type Link =
  // That token hasn't been read yet, or this one has no link.
  | unknown
  // The start of a group links to its end.
  | group_end(Int)
  // The end of a group links to the next stop.
  | next_stop(Int)

// `before` has the totals of the tokens before this one.
pub data Entry<A: Owned> { item: Measured<A>, before: Totals, link: Link = :unknown }

// A token's position is the number of tokens before it in the document.
pub type Queue<A: Owned> {
  source: Placer<A>,
  pub readonly ruler: Ruler,
  pub readonly entries: Deque<Entry<A>> = Deque(),
  // The position of the first entry.
  pub readonly start: Int = 0,
  // The position of the first token that hasn't been read.
  pub readonly end: Int = 0,
  // The totals of all the tokens that have been read.
  pub readonly totals: Totals = Totals {},
  // The whole document.
  pub readonly all: ProofOnly<List<Token<A>>>,
}
  claim 0 <= @start and @start + @entries.size == @end and @end <= @all.size
  claim identical(@source.remaining(), @all[@end..])
  claim @totals.are_true_at(@end, @all, @ruler)
  claim every i, entry in @entries {
    entry.item.measures(@all[@start + i], @ruler)
      and entry.before.are_true_at(@start + i, @all, @ruler)
  }

pub fn Queue.new(root: Root<A>, take ruler: Ruler) -> Queue<A> {
  Queue { source: Placer.new(root), ruler, all: proof_only(placed(root.tokens())) }
}

// These claims repeat the queue's, which keeps the lookahead's proofs short enough for an importer.
pub fn Queue.at(self, position: Int) -> read Entry<A> {
  claim @start <= position < @end
  claim result.item.measures(@all[position], @ruler)
    and result.before.are_true_at(position, @all, @ruler)

  @entries[position - @start]
}

// This is true once `read_token` has returned none, and may be sooner if no token is left.
pub fn Queue.is_finished(self) -> Bool {
  claim if result { @end == @all.size }

  @source.is_finished()
}

// Whether no token has been dropped since `before`, though more may have been read.
pub spec fn Queue.only_read_since(self, before: Queue<A>) -> Bool {
  identical(@all, before.all)
    and @start == before.start
    and @entries.size >= before.entries.size
    and identical(@ruler, before.ruler)
}

// Whether the start of each group has a link to its end, unless that has yet to be read.
pub spec fn Queue.knows_group_ends(self) -> Bool {
  every i, entry in @entries {
    if entry.item.token is :group {
      if entry.link is :group_end(end) {
        end < @end and is_group_end(@all, @start + i, end)
      } else {
        group_end(@all, @start + i + 1) >= @end
      }
    }
  }
}

// Whether the only links that have changed since `before` are those of tokens like this one.
pub spec fn Queue.only_linked_since(self, before: Queue<A>, token: Token<A>) -> Bool {
  @entries.size == before.entries.size and every i, entry in @entries {
    identical(entry.item.token, token) or entry.link == before.entries[i].link
  }
}

pub spec fn Queue.ends_with(self, token: Token<A>) -> Bool {
  @entries.size > 0 and identical(@all[@end - 1], token)
}

// Adds the document's next token to the end of the queue, and returns it.
pub fn Queue.read_token(edit self) -> Token<A>? {
  spec size = old @entries.size
  claim @only_read_since(old self)
  claim identical(result, @all.get(@start + size))
  claim @entries.size == size + Int(result is not none)
  claim every i, entry in @entries {
    if i < size { identical(entry, (old @entries)[i]) } else { entry.link is :unknown }
  }

  token = try @source.next()
  item = measured(token, @ruler)
  @entries.push_back(Entry { item, before: @totals })
  @end += 1
  @totals = Totals { flat: @totals.flat + item.flat, broken: @totals.broken + item.broken }
  token
}

pub fn Queue.drop_first(edit self) {
  require @entries.size > 0

  @entries.pop_front()
  @start += 1
}

// This does nothing if the entry has been dropped.
pub fn Queue.set_link(edit self, position: Int, link: Link) {
  claim @only_read_since(old self) and @entries.size == old @entries.size
  claim every i, entry in @entries {
    earlier = (old @entries)[i]
    identical(entry, if @start + i == position { Entry { ..earlier, link } } else { earlier })
  }

  if position >= @start { @entries[position - @start].link = link }
}

fn measured<A: Owned>(token: Token<A>, ruler: Ruler) -> Measured<A> {
  from token
  claim result.measures(token, ruler)

  match token {
    :text(text) => {
      width = ruler.width_of(text)
      Measured { token, flat: width, broken: width }
    }
    :conditional(broken, flat) => Measured {
      token,
      flat: ruler.width_of(flat),
      broken: ruler.width_of(broken),
    }
    :line(:space) => Measured { token, flat: ruler.space, broken: 0 }
    else => Measured { token, flat: 0, broken: 0 }
  }
}
