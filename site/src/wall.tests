import ./frame { Corner, Frame, upright }
import ./rule { Quantity }

fn titled(titles: [Str]) -> List<Rule> {
  List.filled_by(titles.size, at => Rule { id: at + 1, title: titles[at] })
}

test "missing rules are hung last and in order, with ids of their own" {
  var wall = Wall { rules: titled(["Belts", "Bolts"]), reader: Reader { aim: :hurried } }
  expect wall.hang_missing(titled(["Shafts", "Belts", "Axles"])) == 2
  expect wall.rules == titled(["Belts", "Bolts", "Shafts", "Axles"]) and wall.reader.aim == :hurried
}

test "twins in a file are both hung, unless one like them was hanging already" {
  var wall = Wall {}
  expect wall.hang_missing(titled(["Belts", "Belts"])) == 2
  expect wall.hang_missing(titled(["Belts", "Belts", "Belts"])) == 0
}

test "a rule that differs in any one way isn't skipped" {
  rule = Rule { id: 1, quantities: [Quantity { symbol: "a" }] }
  others = [
    Rule { ..rule, title: " " },
    Rule { ..rule, note: "Dry" },
    Rule { ..rule, formula: "w =" },
    Rule { ..rule, quantities: [Quantity { symbol: "a", example: "2" }] },
    Rule { ..rule, shape: :slanted },
    Rule { ..rule, bend: 99 },
    Rule { ..rule, frame: Frame { ..upright, top_left: Corner { x: 261, y: 530 } } },
  ]

  var wall = Wall { rules: [rule] }
  expect wall.hang_missing(others) == 7 and wall.rules[0] == rule
}
