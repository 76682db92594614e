import ./helpers { complaint }

fn listed(text: Str) -> List<(Text, F64)> {
  read(text, "d").map(mark => (mark.label(), mark.value))
}

test "a mark is a value, or a name and a value, and spaces and blank lines don't count" {
  expect listed("") == [] and listed(" \n\t\n\u{a0}") == []
  expect listed("16\n\n  mild steel\u{a0}=  25 \r\n1/2\"=12.7\nL/D = 2 = 2\n")
    == [("16", 16.0), ("mild steel", 25.0), ("1/2\"", 12.7), ("L/D = 2", 2.0)]
}

test "a mark with no name goes by its value as it was typed" {
  expect listed(" 8.0\n1e-3\n-0.50") == [("8.0", 8.0), ("1e-3", 0.001), ("−0.50", -0.5)]
}

test "a bad line is given with its number and its quantity" {
  no_number = "has to be a number, as in 8.5, or a name and a number, as in M8 = 8."
  for (line, reason) in [
    ("M8", no_number),
    ("M8 =", no_number),
    ("8,5", no_number),
    ("M8 = 1e999", no_number),
    ("= 8", "has no name before its “=”."),
    ("10 = 25.4", "has a name that’s just a number."),
    ("−1e3 = 25.4", "has a name that’s just a number."),
    ("abcdefghijklmnopqrstuvwxy = 8", "has a name of more than 24 characters."),
    ("M6 = 10", "has the same name as an earlier mark."),
    ("6.0", "has the same value as “M6”."),
    ("none = -0", "has the same value as “0”."),
  ] {
    expect complaint(() => read("M6 = 6\n\n0\n {line} \n7", "d"))
      == "Line 4 of the marks of d, “{line}”, {reason}"
  }
}

test "a name's length is in characters, and its case counts" {
  expect listed("{"ß".repeat(24)} = 1\nM6 = 2\nm6 = 3").size == 3
}

test "there can be 40 marks, however many blank lines there are" {
  forty = List.filled_by(40, i => "{i}\n\n").join("")
  expect listed(forty).size == 40
  expect complaint(() => read("{forty}40", "d"))
    == "Line 81 of the marks of d, “40”, is one too many. There can be 40."
}

test "any good marks are read as they were listed" (tenths: Set<i16>, named: List<Bool>) {
  var lines = List<Text>(), wanted = List<(Text, F64)>()
  for number in tenths {
    if wanted.size == 40 { break }
    value = F64(number) / 10.0
    name = if named.get(wanted.size) == true { "no. {number}" } else { "" }
    lines.push(if name == "" { "{value}" } else { "{name} = {value}" })
    wanted.push((if name == "" { "{value}".replace("-", "−") } else { name }, value))
  }

  expect listed(lines.join("\n")) == wanted
}

test "the nearest mark is the one that decimal arithmetic gives, and the lower on a tie" (
  hundredths: List<i16>,
  at: i16,
  tie: u8,
) {
  whole = hundredths.map(number => Int(number)) + [Int(at) + tie, Int(at) - tie]
  marks = whole.map(number => Mark { name: none, figure: "", value: F64.from_decimal(number, -2) })
  wanted = whole.min_by(number => ((number - at).abs(), number))
  expect nearest(marks, F64.from_decimal(at, -2))?.value
    == wanted.map(it => F64.from_decimal(it, -2))
}

test "the nearest mark may be on just one side, or there may be none" {
  marks = read("3.3\n3.1", "d")
  expect [0.0, 3.2, 3.21, 9.0].map(value => nearest(marks, value)?.value) == [3.1, 3.1, 3.3, 3.3]
  expect nearest([], 1.0) is none
}
