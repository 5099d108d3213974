// A slow, plain printer, after Wadler's "A prettier printer". It tries each group flat, lays out
// the rest of that line, and keeps the attempt if the line fits. It shares no code with the
// package.

import pretty { Annotated, Span }
import random
import unicode
import ./shapes {
  Shape, Width, busy_shape, doc_of, fully_annotated, is_break, is_comment, leaves_of, marker,
  prose_of, rewritten, with_comments, with_gaps,
}

// These stand for a space of indentation and a flat line's space until the end, so that they can be
// removed from the ends of lines.
const indent_mark = "_"
const space_mark = "~"

// These stand where an annotation begins and ends. As control characters, they have no width.
const begin_mark = "\u{2}"
const end_mark = "\u{3}"

const marks = ascii_set_where(byte => (indent_mark + space_mark + begin_mark + end_mark).has(byte))

data Task { shape: read Shape, indent: Int, is_flat: Bool, has_begun: Bool = false }

// `done` counts the tasks that have been carried out, which tells one group from another.
data State { out: Text, tasks: List<Task>, done: Int = 0, waiting: List<Shape> = [] }

// Each trial's result is kept by its group and column, or a line of n groups would take 2^n trials.
type Model { width: Int, trials: Map<(Int, Int), Bool> = Map() }

// Carries out the tasks, last first. A trial stops at the end of its line.
fn Model.print(edit self, state: State, is_trial: Bool) -> Text {
  var out = state.out, tasks = copy state.tasks, done = state.done, waiting = copy state.waiting
  while tasks.pop() is some(task) {
    if is_trial and (out.has('\n') or columns(out) > @width) { break }

    done += 1
    new_line = "\n" + indent_mark.repeat(task.indent)
    if is_break(task.shape) {
      // A trial leaves out the comments, since they don't count toward fitting.
      if not is_trial { @add_comments(edit out, waiting) }
      waiting.clear()
    }

    match task.shape {
      :word(word) => out.add(word.text)
      :if_broken(broken, flat) => out.add(if task.is_flat { flat.text } else { broken.text })
      :line => out.add(if task.is_flat { space_mark } else { new_line })
      :soft_line => if not task.is_flat { out.add(new_line) }
      :hard_line => out.add(new_line)
      :comment(_) | :wrapped_comment(_) => if is_comment(task.shape) { waiting.push(task.shape) }
      :concat(parts) => for part in reverse parts { tasks.push(Task { ..task, shape: part }) }
      :nest(spaces, shape) => tasks.push(Task { ..task, shape, indent: task.indent + spaces })
      :align(shape) => tasks.push(Task { ..task, shape, indent: columns(last_line(out)) })
      :annotate(_, _) if task.has_begun => out.add(end_mark)
      :annotate(_, shape) => {
        out.add(begin_mark)
        tasks.extend([Task { ..task, has_begun: true }, Task { ..task, shape }])
      }
      :group(shape) => {
        flat = Task { ..task, shape, is_flat: true }
        is_flat = task.is_flat
          or (not must_break(shape)
            and not has_awaited_break(waiting + leaves_of(shape))
            and @fits(State { out: last_line(out), tasks: tasks + [flat], done }))
        tasks.push(Task { ..flat, is_flat })
      }
    }
  }

  if not is_trial { @add_comments(edit out, waiting) }
  out
}

fn Model.add_comments(self, edit out: Text, comments: [Shape]) {
  if comments.is_empty() { return }

  if not is_blank(last_line(out)) { out.add(" ") }
  column = columns(last_line(out))
  lines = comments.flat_map(comment => lines_of(comment, @width - column))
  out.add(lines.join("\n" + indent_mark.repeat(column)))
}

fn lines_of(comment: Shape, room: Int) -> List<Text> {
  if comment is :comment(word) { return [word.text] }

  :wrapped_comment(words) = comment else panic("only comments wait")
  var lines = List<Text>()
  for word in prose_of(words).words() {
    if edit lines.last() is some(last) and columns("{last} {word}") <= room {
      last.add(" {word}")
    } else {
      lines.push("{marker} {word}")
    }
  }

  if lines.is_empty() { [marker] } else { lines }
}

fn has_awaited_break(leaves: [Shape]) -> Bool {
  leaves.find_where(is_comment) is some(first) and leaves[first..].any(is_break)
}

fn Model.fits(edit self, state: State) -> Bool {
  key = (state.done, columns(state.out))
  if @trials.get(key) is some(known) { return known }

  printed = @print(state, true)
  fits = columns(printed.cut('\n').0) <= @width
  @trials[key] = fits
  fits
}

fn must_break(shape: Shape) -> Bool {
  match shape {
    :word(word) => word.text.has('\n')
    :hard_line => true
    :if_broken(_, _) | :line | :soft_line | :comment(_) | :wrapped_comment(_) => false
    :concat(parts) => parts.any(part => must_break(part))
    :nest(_, inner) | :align(inner) | :group(inner) | :annotate(_, inner) => must_break(inner)
  }
}

fn last_line(text: Str) -> Str { text.cut_last('\n').1 else text }
fn columns(text: Str) -> Int { unicode.display_width(text) }

// The spans are only right if there are no comments. coverage.tests checks them where there are.
fn modeled(shape: Shape, width: Int) -> Annotated<Int> {
  var model = Model { width }
  out = model.print(State { out: "", tasks: [Task { shape, indent: 0, is_flat: false }] }, false)
  marked = out.split('\n').map(line => without_stray_spaces(line)).join("\n")
  Annotated { text: unmarked(marked), spans: spans_in(marked, labels_of(shape)) }
}

fn without_stray_spaces(line: Str) -> Text {
  solid = line.trim_end_chars(marks)
  with_spaces_as(solid, " ") + with_spaces_as(line[solid.size..], "")
}

fn with_spaces_as(text: Str, space: Str) -> Text {
  text.replace(indent_mark, space).replace(space_mark, space)
}

fn is_blank(line: Str) -> Bool { unmarked(line).replace(indent_mark, "").is_empty() }
fn unmarked(text: Str) -> Text { text.replace(begin_mark, "").replace(end_mark, "") }

// A span runs from a begin mark to the first place where as many marks have ended as begun.
fn spans_in(marked: Str, labels: [Int]) -> List<Span<Int>> {
  var spans = List<Span<Int>>()
  for start, byte in marked.bytes {
    if byte != begin_mark[0] { continue }

    var end = start + 1, depth = 1
    while depth > 0 {
      depth += Int(marked[end] == begin_mark[0]) - Int(marked[end] == end_mark[0])
      end += 1
    }

    spans.push(Span {
      annotation: labels[spans.size],
      start: unmarked(marked[..start]).size,
      end: unmarked(marked[..end]).size,
    })
  }

  spans
}

// The annotations, in the order that they begin.
fn labels_of(shape: Shape) -> List<Int> {
  match shape {
    :concat(parts) => parts.flat_map(part => labels_of(part))
    :nest(_, inner) | :align(inner) | :group(inner) => labels_of(inner)
    :annotate(label, inner) => [label] + labels_of(inner)
    :word(_) | :if_broken(_, _) | :line | :soft_line | :hard_line => []
    :comment(_) | :wrapped_comment(_) => []
  }
}

test "generated documents are laid out as the model does" (shape: Shape, width: Width) {
  expected = modeled(shape, width)
  expect doc_of(shape).render(width) == expected.text
  expect doc_of(shape).render_annotated(width).text == expected.text

  code = rewritten(shape, part => if is_comment(part) { :word(:short) } else { part })
  expect doc_of(code).render_annotated(width) == modeled(code, width)
}

test "busy documents are laid out as the model does, at every width" {
  var rng = random.new(each(0..300))
  shape = busy_shape(edit rng)
  doc = doc_of(shape)
  for width in 0..24 { expect doc.render(width) == modeled(shape, width).text }
}

test "busy documents with comments are laid out as the model does, at every width" {
  var rng = random.new(each(0..300))
  shape = with_comments(busy_shape(edit rng), edit rng)
  doc = doc_of(shape)
  for width in 0..24 { expect doc.render(width) == modeled(shape, width).text }
}

test "with every part annotated, each span has exactly the model's bytes" (
  seed: u32,
  width: Width,
) {
  var rng = random.new(seed)
  shape = fully_annotated(busy_shape(edit rng, 3))
  expect doc_of(shape).render_annotated(width) == modeled(shape, width)
}

test "documents full of gaps lose the same spaces as in the model, in text and in spans" {
  var rng = random.new(each(0..100))
  shape = fully_annotated(with_gaps(busy_shape(edit rng, 3), edit rng))
  commented = with_comments(shape, edit rng)
  for width in 0..12 {
    expect doc_of(shape).render_annotated(width) == modeled(shape, width)
    expect doc_of(commented).render(width) == modeled(commented, width).text
  }
}
