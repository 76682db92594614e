// Which of the answer's marks to take, such as the next stock size up.
import ./accuracy
import ./design { Design }
import ./ruler
import ./stock { Mark, Take }

// An answer counts as equal to a mark if it's within this share of the mark's value.
const equal_within = 1e-9

// It's :as_read unless the answer's scale has a mark.
pub fn way(design: Design) -> Take {
  if design.marks(:answer).is_empty() { :as_read } else { design.quantity(:answer).taking }
}

fn is_on(mark: Mark, answer: F64) -> Bool {
  (answer - mark.value).abs() <= equal_within * mark.value.abs()
}

spec fn counts_as(answer: F64, size: F64) -> Bool { (answer - size).abs() <= 1e-9 * size.abs() }

spec fn is_on_right_side(size: F64, answer: F64, choice: Take) -> Bool {
  (choice == :larger and size >= answer) or (choice == :smaller and size <= answer)
}

// Whether no other mark lies between a size and the answer, or on the answer.
spec fn is_next_to(size: F64, answer: F64, marks: [Mark]) -> Bool {
  every mark in marks {
    not (answer <= mark.value < size or size < mark.value <= answer)
  }
}

// It's none if no mark is large enough, or small enough, or if the answer is taken as it's read.
pub fn mark_for(design: Design, answer: F64) -> Mark? {
  require answer.is_finite()

  spec drawn = design.marks(:answer)
  spec choice = design.quantity(:answer).taking
  claim if choice == :as_read { result is none }
  claim if any mark in drawn { is_on_right_side(mark.value, answer, choice) } { result is not none }
  claim every mark in drawn {
    if choice != :as_read
        and counts_as(answer, mark.value)
        and is_next_to(mark.value, answer, drawn) {
      result is some(taken) and counts_as(answer, taken.value)
    }
  }

  // Nobody is sent to a size that's on the wrong side of the answer, or past a nearer one.
  claim if result is some(taken) {
    drawn.has(taken)
      and (is_on_right_side(taken.value, answer, choice) or counts_as(answer, taken.value))
      and is_next_to(taken.value, answer, drawn)
  }

  (below, above) = stock.either_side(design.marks(:answer), answer)
  (ahead, behind) = match way(design) {
    :as_read => return none
    :larger => (above, below)
    :smaller => (below, above)
  }

  if ahead is some(mark) and is_on(mark, answer) { return mark }
  if behind is some(mark) and is_on(mark, answer) { return mark }
  ahead
}

spec fn is_on_same_side(shown: F64, answer: F64, size: F64) -> Bool {
  (shown < size) == (answer < size) and (shown > size) == (answer > size)
}

// The answer as it's written: to three figures, or as many more as it takes to agree with the mark.
pub fn shown(design: Design, answer: F64) -> F64 {
  require answer.is_finite()

  claim if design.quantity(:answer).taking != :as_read {
    if mark_for(design, answer) is some(taken) and counts_as(answer, taken.value) {
      result == taken.value
    } else {
      every mark in design.marks(:answer) { is_on_same_side(result, answer, mark.value) }
    }
  }

  span = design.chart.span(:answer)
  if way(design) == :as_read { return ruler.rounded(answer, span, 3) }
  if mark_for(design, answer) is some(mark) and is_on(mark, answer) { return mark.value }

  // Eleven figures tell apart any two numbers that are a billionth apart.
  marks = design.marks(:answer)
  for figures in 3..=11 {
    rounded = ruler.rounded(answer, span, figures)
    is_clear = marks.all(mark => {
      (rounded < mark.value) == (answer < mark.value)
        and (rounded > mark.value) == (answer > mark.value)
    })

    if is_clear { return rounded }
  }

  answer
}

// The nearest mark, if a ruler with this likely error could fall on either side of it.
pub fn close_call(design: Design, answer: F64, error: F64) -> Mark? {
  if way(design) == :as_read { return none }
  mark = try stock.nearest(design.marks(:answer), answer)
  reach = if accuracy.is_in_percent(design.equation()) { answer * error / 100.0 } else { error }
  is_close = (mark.value - answer).abs() <= reach or accuracy.is_too_large(design.equation(), error)
  if is_close { mark } else { none }
}
