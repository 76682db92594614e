import ./accuracy { Reader, expect_worse_way }
import ./counting { expect_countable }
import ./drawing { Drawing }
import ./forms
import ./helpers { Drag, after_drags, complaint, point_of, ranged }
import ./nomogram { Shape }
import ./samples
import ./wording

fn rule_with(a: Quantity) -> Rule { Rule { formula: "w = a + b", quantities: [a] } }

test "every sample can be drawn in the shape that it asks for" {
  for rule in samples.rules { expect Design(rule).chart.nomogram.shape() == rule.shape }
}

test "a formula by itself is enough for a chart" {
  design = Design(Rule { formula: "w = a b" })
  expect Role.all.map(role => design.chart.span(role).text()) == ["1 to 100", "1 to 10", "1 to 10"]
  expect design.title == "Untitled rule" and design.useful_part(:answer) is none
}

test "a useful range is cut to its scale, and carries over to the answer" {
  design = Design(rule_with(Quantity {
    symbol: "a",
    low: "0",
    high: "50",
    useful_low: "20",
    useful_high: "80",
  }))

  expect Role.all.map(role => design.useful_part(role)?.text() else "")
    == ["21 to 60", "20 to 50", "1 to 10"]
}

test "a field that's wrong is named" {
  a = Quantity { symbol: "a", low: "1", high: "5" }
  for (wrong, message) in [
    (Quantity { ..a, high: "" }, "Enter both ends of the range of a."),
    (Quantity { ..a, high: "5 mm" }, "“5 mm” isn’t a number, under a."),
    (Quantity { ..a, useful_low: "7" }, "The useful range of a has to run upward, within 1 to 5."),
  ] {
    expect complaint(() => Design(rule_with(wrong))) == message
  }
}

// A and C stand for powers of a, and B for a power of b.
table Pattern | text: Str {
  product     | "A B"
  negative    | "-A B"
  sum         | "A + B"
  difference  | "A - B"
  long_sum    | "A + 3 C + B"
  mix         | "A B + 3 C"
  shifted     | "(A - 3) (B + 2)"
  parallel    | "A B/(A + B)"
  leg         | "sqrt(A - B)"
  square      | "(A - B)^2"
  quotient    | "B/(A + 3 C)"
}

type Power = Int where -4 <= it <= 8 and it != 0

fn Pattern.formula(self, powers: (Power, Power, Power, Power)) -> Text {
  right = @text
    .replace("A", "a^({powers.0}/2)")
    .replace("B", "b^({powers.1}/2)")
    .replace("C", "a^({powers.2}/2)")
  "w^({powers.3}/2) = {right}"
}

const ends = ["-100", "-2.5", "-1", "0", "0.000001", "0.3", "1", "1.001", "7", "999", "1e9"]
type End = Int where 0 <= it < 10

fn range_between(symbol: Str, picked: (End, End)) -> (Text, Text, Text) {
  (symbol, ends[min(picked.0, picked.1)], ends[max(picked.0, picked.1) + 1])
}

test "any formula is either refused, or drawn with its answers in line" (
  pattern: Pattern,
  powers: (Power, Power, Power, Power),
  ranges: ((End, End), (End, End), (End, End)?),
  shape: Shape,
  drags: List<Drag>,
) {
  var typed = [range_between("a", ranges.0), range_between("b", ranges.1)].list()
  if ranges.2 is some(picked) { typed.push(range_between("w", picked)) }
  rule = Rule { ..ranged(pattern.formula(powers), typed), shape, frame: after_drags(drags) }
  design = Design(rule) catch problem {
    // The page checks its own layout, and a refusal for that mustn't hide one that's wrong. It
    // can be right if the answer's range is cut short, which magnifies any misfit of the form.
    expect ranges.2 is not none or not problem.message.contains("drawn truly")
    return
  }

  if ranges.2 is none and nomogram.is_allowed(shape, design.equation()) {
    expect design.chart.nomogram.shape() == shape
  }

  for (a, b) in forms.grid(design.useful.0, design.useful.1, 6) {
    answer = design.equation().answer_on_scale(a, b) else continue
    (first, second) = (point_of(design.chart, :first, a), point_of(design.chart, :second, b))
    (to_second, to_answer) =
      (second.minus(first), point_of(design.chart, :answer, answer).minus(first))
    longest = max(to_second.length(), to_answer.length())
    expect to_second.cross(to_answer).abs() <= 0.1 * longest
  }

  drawing = Drawing(design.chart, design.quantities.map(quantity => quantity.title()))
  expect drawing.words.count(words => words.kind == :end) == 6
  expect_countable(drawing)
  expect not wording.reading_error(design, Reader {}).1.contains("—")
  expect_worse_way(design.chart, Reader {}, checks_small: false)
}

// In this lens, v runs from 55.6 up through infinity, and comes back as negative numbers.
fn lens(low: Str, high: Str) -> Rule {
  Rule {
    formula: "1/v = 1/f - 1/u",
    quantities: [
      Quantity { symbol: "v", low, high },
      Quantity { symbol: "f", low: "50", high: "100" },
      Quantity { symbol: "u", low: "30", high: "500", useful_low: "80" },
    ],
  }
}

test "the answer's shading covers just what the useful ranges give, if that passes infinity" {
  shaded = Design(lens("20", "1000")).useful_part(:answer) else panic("nothing is shaded")
  expect shaded.low.is_near(500.0 / 9.0, 1e-9) and shaded.high == 1000.0
}

test "the range of an answer that passes infinity is refused only if no values give it" {
  expect Design(lens("5", "20")) fails Problem {
    message: "None of these values give a v from 5 to 20.",
  }

  expect Design(lens("20000", "50000")) succeeds
}

// Each has a = `gives(w, b)`, and some of its inputs have no answer above zero.
table Partial | text: Str {
  lens        | "1/w = a - b"
  leg         | "w^2 = a - b"
  tank        | "sqrt(w) = a - b"
  plain       | "w = a - b"
  mix         | "w^2 = (a - b)/b"
}

fn Partial.gives(self, w: F64, b: F64) -> F64 {
  match self {
    :lens => b + 1.0 / w
    :leg => b + w * w
    :tank => b + w.sqrt()
    :plain => b + w
    :mix => b + w * w * b
  }
}

// Whether that answer comes from an a between these two, and a b from 2 to 3.
fn Partial.can_give(self, w: F64, low: F64, high: F64) -> Bool {
  Span { low: 2.0, high: 3.0 }.samples(400).any(b => low <= @gives(w, b) <= high)
}

type Tenths = Int where 1 <= it <= 40

test "an answer is shaded, and its range is allowed, just if some values give it" (
  partial: Partial,
  useful: (Tenths, Tenths),
  answers: (Tenths, Tenths),
) {
  (low, high) = (F64(useful.0) / 8.0 + 1.01, F64(useful.0 + useful.1) / 8.0 + 1.01)
  scale = Span {
    low: F64(answers.0.pow(2)) / 100.0,
    high: F64((answers.0 + answers.1).pow(2)) / 100.0,
  }

  quantities = [
    Quantity { symbol: "w", low: "{scale.low}", high: "{scale.high}" },
    Quantity { symbol: "a", low: "1", high: "11.1", useful_low: "{low}", useful_high: "{high}" },
    Quantity { symbol: "b", low: "2", high: "3" },
  ]

  inside = scale.samples(50)[1..49].list()
  design = Design(Rule { formula: partial.text, quantities }) catch _ {
    expect not inside.any(w => partial.can_give(w, 1.0, 11.1))
    return
  }

  drawn = design.chart.span(:answer)
  expect drawn.samples(50).any(w => partial.can_give(w, 1.0, 11.1))
  for w in inside {
    // An answer that's at the very edge of the shading can go either way.
    is_shaded = design.useful_part(:answer)?.has(w) == true
    if is_shaded { expect partial.can_give(w, low - 0.01, high + 0.01) }
    if partial.can_give(w, low + 0.01, high - 0.01) { expect is_shaded }
  }
}

// Each range runs from 0 to one of these, or else from a hundredth of it.
const far_ends = [10.0, 300.0, 0.5, -10.0]
type FarEnd = Int where 0 <= it < 4
data Reach { end: FarEnd, is_from_zero: Bool }

// The ranges of the symbols that are `shortened` start at this share of their far end, and not
// at 0.
fn reaching(formula: Str, reaches: [(Text, Reach)], shortened: [Text], share: F64) -> Design {
  ranges = reaches.map(((symbol, reach)) => {
    far = far_ends[reach.end]
    near = far
      * if not reach.is_from_zero { 0.01 } else if shortened.has(symbol) { share } else { 0.0 }
    (symbol, "{min(near, far)}", "{max(near, far)}")
  })

  Design(ranged(formula, ranges))
}

// Whether there's a chart when these ranges stop short of 0, by much or by little.
fn is_cured(formula: Str, reaches: [(Text, Reach)], shortened: [Text]) -> Bool {
  [0.1, 0.01, 1e-4, 1e-6].all(
    share => complaint(() => reaching(formula, reaches, shortened, share)) == "none"
  )
}

test "a refusal says that ranges have to stop short of 0 just when that gives a chart" (
  pattern: Pattern,
  powers: (Power, Power, Power, Power),
  ranges: (Reach, Reach, Reach?),
) {
  var reaches: List<(Text, Reach)> = [("a", ranges.0), ("b", ranges.1)]
  if ranges.2 is some(reach) { reaches.push(("w", reach)) }
  formula = pattern.formula(powers)
  message = complaint(() => reaching(formula, reaches, [], 0.0))
  if message == "none" { return }

  from_zero = reaches.filter(it => it.1.is_from_zero).map(it => it.0)
  if not message.contains("stop short of 0") {
    expect not is_cured(formula, reaches, from_zero)
    return
  }

  // What it says to do works, and wouldn't if any of the ranges that it names were left as it is.
  named = from_zero.filter(
    symbol => message.contains("of {symbol} ") or message.contains("and {symbol} ")
  )
  shares = [0.5] + List.filled_by(9, i => F64.from_decimal(1, -1 - i))
  expect shares.any(share => complaint(() => reaching(formula, reaches, named, share)) == "none")
  for spared in named {
    others = named.filter(symbol => symbol != spared)
    expect not is_cured(formula, reaches, others)
  }
}
