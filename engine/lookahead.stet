// Reads tokens ahead of the printer, only as far as it takes to tell whether a group fits.
//
// What's been read stays in a queue, with a running total of its width, as in Oppen's algorithm. So
// each text is measured once, and a group that's nested in many others isn't scanned for each.
//
// What follows a group on its line is totaled in the same way, as far as the next *stop*. That's
// a line, or conditional text with no line between it and the start of a group. Up to a stop, it
// makes no difference which groups are flat, so only such text calls for a search.
//
// Later decisions go by bounds on what a search has read, and only search again to read further.

part proofs/lookahead

import ../definitions/placing { placed }
import ../definitions/rules { columns_needed, token_width }
import ./bounds { Bounds }
import ./placer { Placer }
import ./root { Root }
import ./ruler { Ruler }
import ./tree { Token }

// A token, and its width in a flat group and in a broken one.
pub data Measured<A: Owned> { token: Token<A>, flat: Int, broken: Int }

pub spec fn Measured.measures(self, token: Token<A>, ruler: Ruler) -> Bool {
  identical(@token, token)
    and @flat == token_width(token, true, ruler.measure)
    and @broken == token_width(token, false, ruler.measure)
}

type Entry<A: Owned> {
  item: Measured<A>,
  // The flat width of all the tokens before this one.
  offset: Int,
  // Their broken width.
  broken_offset: Int,
  // A position to skip to, once it's been read. From the start of a group that's the group's end,
  // and from the end of a group it's the next stop.
  skip_to: Int? = none,
}

// A token's position is the number of tokens before it in the document.
pub type Lookahead<A: Owned> {
  source: Placer<A>,
  pub readonly width: Int,
  pub readonly ruler: Ruler,
  queue: Deque<Entry<A>> = Deque(),
  // The position of the first token in the queue.
  start: Int = 0,
  // The flat width of all the tokens that have been read.
  offset: Int = 0,
  // Their broken width.
  broken_offset: Int = 0,
  // Whether a group has begun since the last line that was read.
  has_new_group: Bool = false,
  // The positions of the groups whose ends haven't been read, outermost first.
  open_groups: List<Int> = [],
  // The positions of the ends of groups that have been read since the last stop.
  recent_ends: List<Int> = [],
  // The position of the first token that was still unread after the last search.
  searched_to: Int = 0,
  // Bounds on the rest of the line from that position, from the one before it, and so on.
  bounds: List<Bounds> = [Bounds {}],
  // The whole document.
  all: ProofOnly<List<Token<A>>>,
}
  claim 0 <= @start and @start + @queue.size <= @all.size
  claim identical(@source.remaining(), @all[@start + @queue.size..])
  claim @offset == offset_at(@all, @start + @queue.size, @ruler)
  claim every i, entry in @queue {
    describes(entry, @all, @start + i, @start + @queue.size, @ruler)
  }
  claim every i, entry in @queue {
    if entry.item.token is :group and entry.skip_to is none { @open_groups.has(@start + i) }
  }
  claim every i, entry in @queue {
    if entry.item.token is :end_group and entry.skip_to is none { @recent_ends.has(@start + i) }
  }
  claim are_open(@open_groups, @all, @start + @queue.size)
  claim @broken_offset == broken_offset_at(@all, @start + @queue.size, @ruler)
  claim @has_new_group == follows_new_group(@all, @start + @queue.size)
  claim are_recent(@recent_ends, @all, @start + @queue.size)
  claim @searched_to <= @start + @queue.size and @bounds.size > 0
  claim are_bounds(@bounds, @searched_to, @all, @ruler)

// A position, and the column that the line would have reached there.
type Place { at: Int, column: Int }

pub fn Lookahead.new(root: Root<A>, width: Int, take ruler: Ruler) -> Lookahead<A> {
  claim identical(result.remaining(), placed(root.tokens()))
  claim result.width == width and identical(result.ruler, old ruler)

  Lookahead { source: Placer.new(root), width, ruler, all: proof_only(placed(root.tokens())) }
}

// The tokens that `peek` has yet to return.
pub spec fn Lookahead.remaining(self) -> [Token<A>] { @all[@start..] }

// Whether all that has changed since `before` is how far ahead it has read.
pub spec fn Lookahead.only_read_since(self, before: Lookahead<A>) -> Bool {
  identical(@all, before.all)
    and @start == before.start
    and @queue.size >= before.queue.size
    and @width == before.width
    and identical(@ruler, before.ruler)
}

// Returns the next token, and leaves it in place.
pub fn Lookahead.peek(edit self) -> Measured<A>? {
  claim @only_read_since(old self)
  claim (result is none) == @remaining().is_empty()
  claim if result is some(item) { item.measures(@remaining()[0], @ruler) }

  if @has_token(@start) { @queue[0].item } else { none }
}

// Drops the token that `peek` returned.
pub fn Lookahead.advance(edit self) {
  require @queue.size > 0
  claim identical(@remaining(), (old self).remaining()[1..])
  claim @width == old @width and identical(@ruler, old @ruler)

  @queue.pop_front()
  @start += 1
}

// Whether the group that `peek` returned can be flat, with no overflow on the line that it's on.
pub fn Lookahead.group_fits(edit self, column: Int) -> Bool {
  require @queue.size > 0 and @queue[0].item.token is :group
  claim @only_read_since(old self)
  claim result == (column + columns_needed(@remaining()[1..], 1, @ruler.measure) <= @width)

  proof skip_flat_group(@all, @start + 1, 1, @ruler)
  end = @after_flat_group(Place { at: @start, column }, @width) else return false
  if @fits_by_totals(end) is some(fits) { return fits }
  if @fits_by_bounds(end) is some(fits) { return fits }
  fits = @fits_by_search(end)
  @restart_bounds()
  fits
}

// Returns the place just past a group that's printed flat, or none if that would pass the limit.
fn Lookahead.after_flat_group(edit self, group: Place, limit: Int) -> Place? {
  require @start <= group.at < @start + @queue.size
  require @queue[group.at - @start].item.token is :group
  spec after = group_end(old @all, group.at + 1)
  spec flat_column = group.column
    + offset_at(old @all, after, old @ruler)
    - offset_at(old @all, group.at, old @ruler)
  claim @only_read_since(old self)
  claim (result is none) == (flat_column > limit)
  claim if result is some(place) {
    place.at == after and place.column == flat_column and after <= @start + @queue.size
  }

  claim if result is not none { after > group.at + 1 and @all[after - 1] is :end_group }

  loop {
    spec total = @all.size

    decreases total - (@start + @queue.size)

    Entry { offset, skip_to, .. } = @queue[group.at - @start]
    if skip_to is some(at) {
      column = group.column + (@queue[at - @start].offset - offset)
      return if column <= limit { Place { at: at + 1, column } } else { none }
    }

    proof offsets_grow(@all, @start + @queue.size, after, @ruler)
    if group.column + (@offset - offset) > limit { return none }
    if not @read_token() { panic("a group has no end") }
  }
}

// Whether the line can end within the width, from just past the end of a group. It's none if the
// line first gets to conditional text that a later group decides. This takes constant time, apart
// from the tokens that it reads.
fn Lookahead.fits_by_totals(edit self, from: Place) -> Bool? {
  require @start < from.at <= @start + @queue.size
  require @queue[from.at - 1 - @start].item.token is :end_group
  claim @only_read_since(old self)
  claim if result is some(fits) { fits == fits_from(from, 0, @all, @width, @ruler) }

  loop {
    spec total = @all.size

    decreases total - (@start + @queue.size)

    Entry { broken_offset, skip_to, .. } = @queue[from.at - 1 - @start]
    proof run_has_one_width(@all, from.at, skip_to else (@start + @queue.size), 0, @ruler)
    if skip_to is some(at) {
      stop = @queue[at - @start]
      if from.column + (stop.broken_offset - broken_offset) > @width { return false }
      return if stop.item.token is :line(_) { true } else { none }
    }

    if from.column + (@broken_offset - broken_offset) > @width { return false }
    if not @read_token() { return true }
  }
}

// Whether the line can end within the width, or none if that depends on more than had been read
// after the last search. Between two searches, this works out each position's bounds at most once.
fn Lookahead.fits_by_bounds(edit self, from: Place) -> Bool? {
  require @start <= from.at <= @start + @queue.size
  claim @only_read_since(old self)
  claim if result is some(fits) { fits == fits_from(from, 0, @all, @width, @ruler) }

  while @searched_to - @bounds.size >= from.at {
    decreases @searched_to - @bounds.size

    @bounds.push(@next_bounds())
  }

  bounds = @bounds_at(from.at)
  if from.column + bounds.least > @width { return false }
  if bounds.most is some(most) and from.column + most <= @width { true } else { none }
}

// The bounds at the last position that has none yet, from those after it.
fn Lookahead.next_bounds(self) -> Bounds {
  require @start <= @searched_to - @bounds.size
  claim result.hold(needed_at(@all, @searched_to - @bounds.size, @ruler))

  at = @searched_to - @bounds.size
  entry = @queue[at - @start]
  if entry.item.token is :line(_) { return Bounds.zero() }
  proof pass_one_token(@all, at, @ruler)
  broken = @bounds_at(at + 1).plus(entry.item.broken)
  if entry.item.token is not :group { return broken }

  proof skip_flat_group(@all, at + 1, 1, @ruler)
  if entry.skip_to is some(end) {
    return broken.narrower(@bounds_at(end + 1).plus(@queue[end - @start].offset - entry.offset))
  }

  broken.narrower(Bounds { least: @offset - entry.offset })
}

// Nothing is known of a position that's past the last search.
fn Lookahead.bounds_at(self, at: Int) -> Bounds {
  require @searched_to - @bounds.size < at
  claim result.hold(needed_at(@all, at, @ruler))

  if at > @searched_to { Bounds {} } else { @bounds[@searched_to - at] }
}

// Drops the bounds, so that they're worked out again from all that's now been read.
fn Lookahead.restart_bounds(edit self) {
  claim @only_read_since(old self)

  @searched_to = @start + @queue.size
  @bounds.clear()
  @bounds.push(if @source.is_finished() { Bounds.zero() } else { Bounds {} })
}

// Whether the line can end within the width. The groups around `from` are broken, and each one
// after it may go either way. Breaking one usually ends the line sooner, so that's tried first, but
// its conditional text may be narrower when it's flat.
fn Lookahead.fits_by_search(edit self, from: Place) -> Bool {
  require @start <= from.at <= @start + @queue.size
  claim @only_read_since(old self)
  claim result == fits_from(from, 0, @all, @width, @ruler)

  // `entered` has the starts of the groups that `place` is in, which could still be flat instead.
  var place = from, entered = List<Place>()
  loop {
    spec total = @all.size

    decreases (total - place.at, entered.size)
    invariant @start <= place.at <= @start + @queue.size
    invariant every group in entered {
      @start <= group.at < @start + @queue.size and @all[group.at] is :group
    }

    invariant if entered.last() is some(group) { place.at <= group_end(@all, group.at + 1) }
    invariant are_nested(entered, @all)
    invariant if entered.last() is some(group) and place.column <= @width {
      group_end(@all, place.at) == group_end(@all, group.at + 1)
    }

    invariant fits_from(from, 0, @all, @width, @ruler)
      == (fits_from(place, 0, @all, @width, @ruler) or one_fits_flat(entered, @all, @width, @ruler))

    // The steps in this loop keep its proof short enough for an importer to find.
    proof if entered.last() is some(group) {
      skip_flat_group(@all, group.at + 1, 1, @ruler)
      leave_inner_groups(@all, group.at + 1, 1)
      prove if entered.size > 1 {
        group_end(@all, group_end(@all, group.at + 1))
          == group_end(@all, entered[entered.size - 2].at + 1)
      }
    }

    if place.column > @width {
      group = entered.pop() else return false
      if @after_flat_group(group, @width) is some(end) { place = end }
      continue
    }

    if not @has_token(place.at) { return true }
    item = @queue[place.at - @start].item
    if item.token is :line(_) { return true }
    proof pass_one_token(@all, place.at, @ruler)
    if item.token is :group { entered.push(place) }
    place = Place { at: place.at + 1, column: place.column + item.broken }

    // Both ways through a group meet at its end, and only the narrower one needs to go on.
    if item.token is :end_group
        and entered.pop() is some(group)
        and @after_flat_group(group, place.column) is some(end) {
      place = end
    }
  }
}

// Reads the token at this position if it's the next unread one. Returns false at the document's
// end.
fn Lookahead.has_token(edit self, at: Int) -> Bool {
  require @start <= at <= @start + @queue.size
  claim @only_read_since(old self)
  claim result == (at < @all.size) and result == (at < @start + @queue.size)

  at < @start + @queue.size or @read_token()
}

// Adds one token to the queue. Returns false at the document's end.
fn Lookahead.read_token(edit self) -> Bool {
  claim @only_read_since(old self)
  claim result == (@start + old @queue.size < @all.size)
  claim @queue.size == old @queue.size + Int(result)

  token = @source.next() else return false
  at = @start + @queue.size
  if token is :group { @open_groups.push(at) }
  if token is :end_group and @open_groups.pop() is some(group) and group >= @start {
    @queue[group - @start].skip_to = at
  }

  if token is :end_group { @recent_ends.push(at) }
  if token is :line(_) or (token is :conditional(_, _) and @has_new_group) {
    set_skips(edit @queue, @start, @recent_ends, at)
    @recent_ends.clear()
  }

  if token is :group | :line(_) { @has_new_group = token is :group }

  item = measured(token, @ruler)
  @queue.push_back(Entry { item, offset: @offset, broken_offset: @broken_offset })
  @offset += item.flat
  @broken_offset += item.broken
  true
}

// Has the entries at these positions skip to `target`, if they're still in the queue.
fn set_skips<A: Owned>(edit queue: Deque<Entry<A>>, start: Int, positions: [Int], target: Int) {
  claim queue.size == old queue.size
  claim every i, entry in queue {
    is_set_if(positions.has(start + i), entry, (old queue)[i], target)
  }

  for at in positions {
    if at >= start { queue[at - start].skip_to = target }
  }
}

fn measured<A: Owned>(token: Token<A>, ruler: Ruler) -> Measured<A> {
  from token
  claim result.measures(token, ruler)

  match token {
    :text(text) => {
      width = ruler.width_of(text)
      Measured { token, flat: width, broken: width }
    }
    :conditional(broken, flat) => Measured {
      token,
      flat: ruler.width_of(flat),
      broken: ruler.width_of(broken),
    }
    :line(:space) => Measured { token, flat: ruler.space, broken: 0 }
    else => Measured { token, flat: 0, broken: 0 }
  }
}
