import ./chart { Scale }
import ./design { Design }
import ./drawing { Drawing }
import ./expression { Role }
import ./numbers
import ./rule { Quantity, Rule }
import ./samples

// A tick as it's printed. Its `units` are exact, and its length is in tenths of a millimetre.
data Printed { units: Int, value: F64, length: F64, is_numbered: Bool }

fn printed_on(drawing: Drawing, scale: Scale) -> List<Printed> {
  figures = drawing.words
    .filter(words => words.role == scale.role and words.kind != :title)
    .map(words => words.lines[0])
  drawing.tick_strokes(scale).map(stroke => {
    mark = scale.marks.first_where(mark => mark.point == stroke.from) else panic("a stray tick")
    Printed {
      units: mark.tick.value,
      value: mark.value,
      length: stroke.from.distance_to(stroke.to).round(),
      is_numbered: figures.has(numbers.write(mark.value)),
    }
  })
}

// The ticks from one value to another, as in "[1] 1.2 (1.5) [2]", where 1 and 2 are numbered and
// 1.5 is longer than 1.2.
fn ticks_of(rule: Rule, role: Role, from: F64, to: F64) -> Text {
  drawing = Design(rule).drawing()
  printed_on(drawing, drawing.scales[Int(role)])
    .filter(tick => from <= tick.value <= to)
    .map(tick => {
      figure = "{tick.value}"
      if tick.is_numbered {
        "[{figure}]"
      } else if tick.length > 13.0 {
        "({figure})"
      } else {
        figure
      }
    })
    .join(" ")
}

test "on the spindle sample, 6000 isn't the second of four ticks after 5000" {
  expect ticks_of(samples.rules[0], :answer, 5000.0, 10000.0)
    != "[5000] 5500 (6000) 7000 (8000) [10000]"
}

test "and from 200 to 300, the ticks that go in twenties have one length" {
  expect ticks_of(samples.rules[0], :answer, 200.0, 300.0)
    == "[200] 210 (220) (240) (260) (280) [300]"
}

test "on the shaft sample, 260 and 280 aren't drawn as thirds of 250 to 300" {
  expect ticks_of(samples.rules[1], :second, 250.0, 300.0) == "[250] [300]"
}

const parallel = Rule {
  formula: "1/R = 1/a + 1/b",
  quantities: ["a", "b"].map(symbol => Quantity { symbol, low: "1", high: "100" }),
}

test "11 and 12 aren't drawn without 13 and 14" {
  expect ticks_of(parallel, :first, 10.0, 20.0) == "[10] 15 [20]"
}
