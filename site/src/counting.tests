import ./chart { Chart, Scale }
import ./design { Design }
import ./drawing { Drawing }
import ./expression { Role }
import ./helpers { Drag, Specimen, after_drags }
import ./nomogram { Bend, Nomogram, Shape }
import ./numbers
import ./rule { Quantity, Rule }
import ./samples

// A tick as it's printed. Its `units` are exact, and its length is in tenths of a millimetre.
data Printed { units: Int, value: F64, length: F64, is_numbered: Bool }

fn printed_on(drawing: Drawing, scale: Scale) -> List<Printed> {
  figures = drawing.words
    .filter(words => words.role == scale.role and words.kind != :title)
    .map(words => words.lines[0])

  // Both ends of a scale can be at one point, so each tick is looked for after the last.
  var next = 0
  drawing.tick_strokes(scale).map(stroke => {
    while scale.ticks[next].point != stroke.from { next += 1 }
    tick = scale.ticks[next]
    next += 1
    Printed {
      units: tick.chosen.value,
      value: tick.value,
      length: stroke.from.distance_to(stroke.to).round(),
      is_numbered: figures.has(numbers.write(tick.value)),
    }
  })
}

// The ticks from one value to another, as in "[1] 1.2 (1.5) [2]", where 1 and 2 are numbered and
// 1.5 is longer than 1.2.
fn ticks_of(rule: Rule, role: Role, from: F64, to: F64) -> Text {
  drawing = Design(rule).drawing()
  printed_on(drawing, drawing.scales[Int(role)])
    .filter(tick => from <= tick.value <= to)
    .map(tick => {
      figure = "{tick.value}"
      if tick.is_numbered {
        "[{figure}]"
      } else if tick.length > 13.0 {
        "({figure})"
      } else {
        figure
      }
    })
    .join(" ")
}

test "the spindle sample's speeds from 2000 up have only the ticks that can be counted" {
  expect ticks_of(samples.rules[0], :answer, 2000.0, 22000.0)
    == "[2000] 2200 2400 2600 2800 (3000) 3500 (4000) 4500 [5000] [10000] 15000 [22000]"
}

test "on the spindle sample, the ticks that go in twenties from 200 to 300 have one length" {
  expect ticks_of(samples.rules[0], :answer, 200.0, 300.0)
    == "[200] 210 (220) (240) (260) (280) [300]"
}

test "each scale of the samples prints at least three quarters of its ticks" {
  for rule in samples.rules {
    drawing = Design(rule).drawing()
    expect drawing.scales.all(scale => 4 * drawing.tick_strokes(scale).size >= 3 * scale.ticks.size)
  }
}

test "the shaft sample has no tick between 250 and 300, where 260 and 280 would look like thirds" {
  expect ticks_of(samples.rules[1], :second, 250.0, 300.0) == "[250] [300]"
}

const parallel = Rule {
  formula: "1/R = 1/a + 1/b",
  quantities: ["a", "b"].map(symbol => Quantity { symbol, low: "1", high: "100" }),
}

test "11 and 12 aren't drawn without 13 and 14" {
  expect ticks_of(parallel, :first, 10.0, 20.0) == "[10] 15 [20]"
}

// Cuts a run of ticks at those that pass a test, each of which ends one piece and starts the next.
fn cut_at(ticks: [Printed], is_cut: fn(Printed) -> Bool) -> List<List<Printed>> {
  var pieces = List<List<Printed>>(), start = 0
  for i in 1..ticks.size {
    if i < ticks.size - 1 and not is_cut(ticks[i]) { continue }
    pieces.push(ticks[start..i + 1].list())
    start = i
  }

  pieces
}

// The README's rule, for the ticks from one whose value is known to the next. `ends` are the
// scale's.
fn can_be_counted(ticks: [Printed], ends: [Int]) -> Bool {
  longest = ticks[1..ticks.size - 1].map(tick => tick.length).max() else return true
  pieces = cut_at(ticks, tick => tick.length == longest)
  steps = pieces.map(piece => (piece[0].units, piece[piece.size - 1].units))
  are_equal = steps.any(usual => steps.all(((from, to)) => {
    step = usual.1 - usual.0
    to - from == step or ((ends.has(from) or ends.has(to)) and to - from < 2 * step)
  }))

  (low, high) = (ticks[0], ticks[ticks.size - 1])
  powers = List.filled_by(60, i => F64.from_decimal(1, i - 30))
  are_powers = low.is_numbered
    and high.is_numbered
    and pieces[1..].map(piece => piece[0].value) == powers.filter(it => low.value < it < high.value)
  (are_equal or are_powers) and pieces.all(piece => can_be_counted(piece, ends))
}

pub fn expect_countable(drawing: Drawing) {
  for scale in drawing.scales {
    ticks = printed_on(drawing, scale)
    expect ticks.all(tick => tick.is_numbered == (tick.length == 30.0))
    ends = [scale.ticks[0].chosen.value, scale.ticks[scale.ticks.size - 1].chosen.value]
    expect [ticks[0].units, ticks[ticks.size - 1].units] == ends
    for stretch in cut_at(ticks, tick => tick.is_numbered) { expect can_be_counted(stretch, ends) }
  }
}

const titles: List<List<Text>> = [["w"], ["a"], ["b"]]

test "every tick can be counted from the numbers beside it, however the chart is dragged" (
  specimen: Specimen,
  shape: Shape,
  bend: Bend,
  drags: List<Drag>,
) {
  chart = Chart { nomogram: Nomogram(specimen.equation(), shape, bend), frame: after_drags(drags) }
  expect_countable(Drawing(chart, titles))
}

test "every tick of the samples and of a scale of reciprocals can be counted" (
  shape: Shape,
  drags: List<Drag>,
) {
  set_time_limit(120s)
  for rule in samples.rules + [parallel] {
    frame = if drags.is_empty() { rule.frame } else { after_drags(drags) }
    expect_countable(Design(Rule { ..rule, shape, frame }).drawing())
  }
}
