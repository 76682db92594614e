import ./nomogram { Shape }
import ./rule { Rule }
import ./samples

// The fitted error, as a share of the upright one.
fn gain(rule: Rule) -> F64? {
  design = Design(rule)
  (try typical_error(design, try better_frame(design))) / try typical_error(design, upright)
}

test "a fit only ever helps, and there's nothing to gain from a second" {
  for sample in samples.rules {
    for shape in Shape.all {
      rule = Rule { ..sample, shape, frame: upright }
      frame = better_frame(Design(rule)) else continue
      expect (gain(rule) else 1.0) < 1.0
      expect better_frame(Design(Rule { ..rule, frame })) is none
    }
  }
}

test "a useful range at one end of the chart is enlarged" {
  expect (gain(Rule { ..samples.rules[1], frame: upright }) else 1.0) < 0.9
  expect (gain(Rule { ..samples.rules[0], shape: :slanted }) else 1.0) < 0.5
}

test "there's no fit for a useful range that has no answers" {
  var rule = samples.rules[0]
  rule.change_quantity("N", :answer, it => it.low = "5000")
  expect better_frame(Design(rule)) is none
}
