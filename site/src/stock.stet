// The marks that someone lists for a quantity, such as stock sizes or materials.
import json { Json }
import unicode
import ./numbers
import ./problem { Problem }

const most_marks = 40
const longest_name = 24

// `figure` is the value as it was typed.
pub data Mark { name: Text?, figure: Text, value: F64 } where value.is_finite()

// What it goes by.
pub fn Mark.label(self) -> Text { @name else @figure }

// What to do with an answer that falls between two marks.
pub table Take | label: Str {
  as_read      | "As read"
  larger       | "Next larger mark"
  smaller      | "Next smaller mark"
}

pub Take is Json

spec fn are_distinct(marks: [Mark]) -> Bool {
  every later in 0..marks.size {
    every earlier in 0..later {
      marks[earlier].value != marks[later].value
        and (marks[later].name is none or marks[earlier].name != marks[later].name)
    }
  }
}

spec fn is_well_named(mark: Mark) -> Bool {
  if mark.name is some(name) { name.char_count() <= 24 and numbers.read(name) is none }
}

// Reads the marks of the quantity `symbol`, in the order that they were typed.
pub fn read(text: Str, symbol: Str) -> List<Mark> {
  claim if succeeds { result.size <= 40 and are_distinct(result) }
  claim if succeeds {
    every mark in result { is_well_named(mark) }
  }

  var marks = List<Mark>()
  for index, typed in text.lines() {
    line = unicode.trim(typed)
    if line.is_empty() { continue }
    mark = next_mark(line, marks) catch problem {
      fail Problem("Line {index + 1} of the marks of {symbol}, “{line}”, {problem.message}")
    }

    marks.push(mark)
  }

  marks
}

// Its problem finishes a sentence about the line.
fn next_mark(line: Str, earlier: [Mark]) -> Mark {
  if earlier.size >= most_marks { fail Problem("is one too many. There can be {most_marks}.") }

  mark = match line.cut_last('=') {
    (figure, none) => with_value(none, figure)
    (name, some(figure)) => with_value(checked_name(unicode.trim(name)), unicode.trim(figure))
  }

  if mark.name is not none and earlier.any(other => other.name == mark.name) {
    fail Problem("has the same name as an earlier mark.")
  }

  if earlier.first_where(other => other.value == mark.value) is some(other) {
    fail Problem("has the same value as “{other.label()}”.")
  }

  mark
}

fn checked_name(name: Str) -> Text {
  if name.is_empty() { fail Problem("has no name before its “=”.") }
  if numbers.read(name) is not none { fail Problem("has a name that’s just a number.") }
  if name.char_count() > longest_name {
    fail Problem("has a name of more than {longest_name} characters.")
  }

  name
}

fn with_value(name: Text?, typed: Str) -> Mark {
  value = numbers.read(typed)
    else fail Problem("has to be a number, as in 8.5, or a name and a number, as in M8 = 8.")
  figure = if typed.strip_prefix("-") is some(size) { "−{size}" } else { "{typed}" }
  Mark { name, figure, value }
}

// The closest marks that are no larger than a value, and no smaller.
pub fn either_side(marks: [Mark], value: F64) -> (Mark?, Mark?) {
  (
    marks.filter(mark => mark.value <= value).max_by(mark => mark.value),
    marks.filter(mark => mark.value >= value).min_by(mark => mark.value),
  )
}

// The lower wins a tie, even where floats would put 3.3 a little nearer to 3.2 than 3.1 is.
pub fn nearest(marks: [Mark], value: F64) -> Mark? {
  (below, above) = either_side(marks, value)
  (some(low), some(high)) = (below, above) else return below else above
  noise = 1e-15 * max(low.value.abs(), high.value.abs())
  if high.value - value < value - low.value - noise { high } else { low }
}
