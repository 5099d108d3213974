// Reads tokens ahead of the printer, only as far as it takes to tell whether a group fits.
//
// This file makes that decision. What it goes by is in lookahead/: the queue of tokens with their
// running totals, the links from a group's start to its end and from there to the next stop, and
// the bounds that the last search left.

part proofs/lookahead

import ../definitions/placing { placed }
import ../definitions/rules { columns_needed }
import ./lookahead/open_groups { OpenGroups, link_is_true }
import ./lookahead/queue { Entry, Measured, Queue }
import ./lookahead/saved_bounds { SavedBounds }
import ./lookahead/stops { Stops }
import ./proofs/positions {
  flat_total_at, flat_totals_grow, group_end, leave_inner_groups, pass_one_token, run_has_one_width,
  skip_flat_group,
}
import ./root { Root }
import ./ruler { Ruler }
import ./tree { Token }

pub type Lookahead<A: Owned> {
  pub readonly width: Int,
  pub readonly queue: Queue<A>,
  open_groups: OpenGroups = OpenGroups.new(),
  stops: Stops = Stops.new(),
  saved_bounds: SavedBounds = SavedBounds.new(),
}
  claim @open_groups.have_seen(@queue, @queue.end)
  claim @stops.have_seen(@queue, @queue.end)
  claim @saved_bounds.are_true_of(@queue)

// A position, and the column that the line would have reached there.
type Place { at: Int, column: Int }

pub fn Lookahead.new(root: Root<A>, width: Int, take ruler: Ruler) -> Lookahead<A> {
  claim identical(result.remaining(), placed(root.tokens()))
  claim result.width == width and identical(result.queue.ruler, old ruler)

  Lookahead { width, queue: Queue.new(root, ruler) }
}

// The tokens that `peek` has yet to return.
pub spec fn Lookahead.remaining(self) -> [Token<A>] { @queue.all[@queue.start..] }

// Whether all that has changed since `before` is how far ahead it has read.
pub spec fn Lookahead.only_read_since(self, before: Lookahead<A>) -> Bool {
  @queue.only_read_since(before.queue) and @width == before.width
}

// Returns the next token, and leaves it in place.
pub fn Lookahead.peek(edit self) -> Measured<A>? {
  claim @only_read_since(old self)
  claim (result is none) == @remaining().is_empty()
  claim if result is some(item) { item.measures(@remaining()[0], @queue.ruler) }

  if @queue.entries.is_empty() and not @read_token() { return none }
  @queue.entries[0].item
}

// Drops the token that `peek` returned.
pub fn Lookahead.advance(edit self) {
  require @queue.entries.size > 0
  claim identical(@remaining(), (old self).remaining()[1..])
  claim @width == old @width and identical(@queue.ruler, old @queue.ruler)

  @queue.drop_first()
}

// Whether the group that `peek` returned can be flat, with no overflow on the line that it's on.
//
// The group's own width comes from the totals. What follows it on the line is then tried in three
// ways, cheapest first, and each is only needed if the one before couldn't tell.
// 1. The totals settle it if the next stop is a line, or if the line overflows or the document ends
//    before that stop. That's nearly always so.
// 2. Otherwise the stop is conditional text, whose width depends on a later group. The saved bounds
//    settle it if an earlier search has already read far enough.
// 3. Otherwise a search tries the later groups both ways, which always settles it.
pub fn Lookahead.group_fits(edit self, column: Int) -> Bool {
  require @queue.entries.size > 0 and @queue.entries[0].item.token is :group
  claim @only_read_since(old self)
  claim result == (column + columns_needed(@remaining()[1..], 1, @queue.ruler.measure) <= @width)

  proof skip_flat_group(@queue.all, @queue.start + 1, 1, @queue.ruler)
  end = @after_flat_group(Place { at: @queue.start, column }, @width) else return false
  if @fits_by_totals(end) is some(fits) { return fits }
  if @fits_by_bounds(end) is some(fits) { return fits }
  fits = @fits_by_search(end)
  @saved_bounds.restart(@queue)
  fits
}

// Returns the place just past a group that's printed flat, or none if that would pass the limit.
fn Lookahead.after_flat_group(edit self, group: Place, limit: Int) -> Place? {
  require @queue.start <= group.at < @queue.end
  require @queue.at(group.at).item.token is :group
  spec after = group_end(old @queue.all, group.at + 1)
  spec flat_column = group.column
    + flat_total_at(old @queue.all, after, old @queue.ruler)
    - flat_total_at(old @queue.all, group.at, old @queue.ruler)
  claim @only_read_since(old self)
  claim (result is none) == (flat_column > limit)
  claim if result is some(place) {
    place.at == after and place.column == flat_column and after <= @queue.end
  }

  claim if result is not none { after > group.at + 1 and @queue.all[after - 1] is :end_group }

  loop {
    spec total = @queue.all.size

    decreases total - @queue.end
    invariant @only_read_since(old self) and @queue.all[group.at] is :group

    Entry { before, link, .. } = @queue.at(group.at)

    // This step keeps the proof short enough for an importer to find.
    proof link_is_true(@open_groups, @queue, group.at)
    if link is :group_end(at) {
      column = group.column + (@queue.at(at).before.flat - before.flat)
      return if column <= limit { Place { at: at + 1, column } } else { none }
    }

    // The rest of the group can only add to its width, so there's no need to read it all.
    proof flat_totals_grow(@queue.all, @queue.end, after, @queue.ruler)
    if group.column + (@queue.totals.flat - before.flat) > limit { return none }
    if not @read_token() { panic("a group has no end") }
  }
}

// Whether the line can end within the width, from just past the end of a group. It's none if the
// line first gets to conditional text that a later group decides. This takes constant time, apart
// from the tokens that it reads.
fn Lookahead.fits_by_totals(edit self, from: Place) -> Bool? {
  require @queue.start < from.at <= @queue.end
  require @queue.at(from.at - 1).item.token is :end_group
  claim @only_read_since(old self)
  claim if result is some(fits) { fits == fits_from(from, 0, @queue.all, @width, @queue.ruler) }

  loop {
    spec total = @queue.all.size

    decreases total - @queue.end

    Entry { before, link, .. } = @queue.at(from.at - 1)
    spec run_end = if link is :next_stop(at) { at } else { @queue.end }
    proof run_has_one_width(@queue.all, from.at, run_end, 0, @queue.ruler)
    if link is :next_stop(at) {
      stop = @queue.at(at)
      if from.column + (stop.before.broken - before.broken) > @width { return false }
      return if stop.item.token is :line(_) { true } else { none }
    }

    if from.column + (@queue.totals.broken - before.broken) > @width { return false }
    if not @read_token() { return true }
  }
}

// Whether the line can end within the width, or none if that depends on more than had been read
// after the last search.
fn Lookahead.fits_by_bounds(edit self, from: Place) -> Bool? {
  require @queue.start <= from.at <= @queue.end
  claim @only_read_since(old self)
  claim if result is some(fits) { fits == fits_from(from, 0, @queue.all, @width, @queue.ruler) }

  bounds = @saved_bounds.work_out(from.at, @queue)
  if from.column + bounds.least > @width { return false }
  if bounds.most is some(most) and from.column + most <= @width { true } else { none }
}

// Whether the line can end within the width. The groups around `from` are broken, and each one
// after it may go either way. Breaking one usually ends the line sooner, so that's tried first, but
// its conditional text may be narrower when it's flat.
fn Lookahead.fits_by_search(edit self, from: Place) -> Bool {
  require @queue.start <= from.at <= @queue.end
  claim @only_read_since(old self)
  claim result == fits_from(from, 0, @queue.all, @width, @queue.ruler)

  // `entered` has the starts of the groups that `place` is in, which could still be flat instead.
  var place = from, entered = List<Place>()
  loop {
    spec total = @queue.all.size

    decreases (total - place.at, entered.size)
    invariant @queue.start <= place.at <= @queue.end
    invariant every group in entered {
      @queue.start <= group.at < @queue.end and @queue.all[group.at] is :group
    }

    invariant if entered.last() is some(group) { place.at <= group_end(@queue.all, group.at + 1) }
    invariant each_is_inside_the_last(entered, @queue.all)
    invariant if entered.last() is some(group) and place.column <= @width {
      group_end(@queue.all, place.at) == group_end(@queue.all, group.at + 1)
    }

    invariant fits_from(from, 0, @queue.all, @width, @queue.ruler)
      == (fits_from(place, 0, @queue.all, @width, @queue.ruler)
        or one_fits_flat(entered, @queue.all, @width, @queue.ruler))

    // The steps in this loop keep its proof short enough for an importer to find.
    proof if entered.last() is some(group) {
      skip_flat_group(@queue.all, group.at + 1, 1, @queue.ruler)
      leave_inner_groups(@queue.all, group.at + 1, 1)
      prove if entered.size > 1 {
        group_end(@queue.all, group_end(@queue.all, group.at + 1))
          == group_end(@queue.all, entered[entered.size - 2].at + 1)
      }
    }

    if place.column > @width {
      group = entered.pop() else return false
      if @after_flat_group(group, @width) is some(end) { place = end }
      continue
    }

    if place.at == @queue.end and not @read_token() { return true }
    item = @queue.at(place.at).item
    if item.token is :line(_) { return true }
    proof pass_one_token(@queue.all, place.at, @queue.ruler)
    if item.token is :group { entered.push(place) }
    place = Place { at: place.at + 1, column: place.column + item.broken }

    // Both ways through a group meet at its end, and only the narrower one needs to go on.
    if item.token is :end_group
        and entered.pop() is some(group)
        and @after_flat_group(group, place.column) is some(end) {
      place = end
    }
  }
}

// Adds one token to the queue. Returns false at the document's end.
fn Lookahead.read_token(edit self) -> Bool {
  claim @only_read_since(old self)
  claim result == (old @queue.end < @queue.all.size)
  claim @queue.end == old @queue.end + Int(result)

  token = @queue.read_token() else return false
  @open_groups.see(token, edit @queue)
  @stops.see(token, edit @queue)
  true
}
