import ./frame { Corner, Frame, upright }
import ./helpers { Drag, after_drags }
import ./nomogram { Bend, Shape }
import ./rule { Quantity }
import ./samples

data Typed {
  words: (Text, Text, Text),
  quantities: List<Quantity>,
  shape: Shape,
  bend: Bend,
  drags: List<Drag>,
}

test "any rules come back from their file as they were, in order" (typed: List<Typed>) {
  rules = typed.map(it => Rule {
    title: it.words.0,
    note: it.words.1,
    formula: it.words.2,
    quantities: it.quantities,
    shape: it.shape,
    bend: it.bend,
    frame: after_drags(it.drags),
  })

  expect read(write(rules)) == rules
}

const bolt = Rule {
  id: 7,
  title: "Größe \"A\" & <B>",
  note: "Dry\nthreads",
  formula: "T = 0.2 F",
  quantities: [Quantity { symbol: "F", unit: "kN", low: "1", high: "25", example: "8" }],
  shape: :circular,
  bend: 40,
  frame: Frame { ..upright, top_left: Corner { x: 720, y: 600 } },
}

// If a new field stops this from opening, that field is missing from `later_fields`.
const first_file = [
  `{"kind":"Rule of Thumb Nomograms wall","checksum":1505221336,"rules":[{"id":7,`,
  `"title":"Größe \"A\" & <B>","note":"Dry\nthreads","formula":"T = 0.2 F",`,
  `"quantities":[{"symbol":"F","caption":"","unit":"kN","low":"1","high":"25",`,
  `"useful_low":"","useful_high":"","example":"8"}],"shape":"circular","bend":40,`,
  `"frame":{"top_left":{"x":720,"y":600},"top_right":{"x":1640,"y":530},`,
  `"bottom_left":{"x":260,"y":2090},"bottom_right":{"x":1640,"y":2090}}}]}`,
].join("\n")

test "a file from the first version opens" { expect read(first_file) == [bolt] }

test "marks, Take and Marks only count toward the checksum" {
  marked = Rule {
    ..bolt,
    quantities: [Quantity { symbol: "T", marks: "M8 = 8\n10", taking: :larger, marks_only: true }],
  }

  file = write([marked])
  expect read(file) == [marked]
  expect read(file.replace("M8", "M9")) is none and read(file.replace("larger", "smaller")) is none
  expect read(file.replace(`,"marks":"M8 = 8\n10"`, "")) is none
  expect read(file.replace(`,"taking":"larger"`, "")) is none
  expect read(file.replace("true", "false")) is none
  expect read(file.replace(`,"marks_only":true`, "")) is none
}

test "a file opens however an editor has spaced it" {
  spaced = json.pretty(write(samples.rules)).replace("\n", "\r\n")
  expect read("\u{feff}{spaced}\r\n") == samples.rules
}

test "what isn't a wall is refused" {
  for text in ["", "\{}", "[]", "null", "<svg></svg>", `{"rules":[]}`, "[".repeat(100_000)] {
    expect read(text) is none
  }

  expect read(write([])) == List<Rule>() and read(write([]).replace("wall", "door")) is none
}

test "a file that's cut short anywhere, or has any one byte changed, is refused" {
  bytes = write([bolt]).into_bytes()
  for at in 0..bytes.size {
    expect read(bytes[..at].utf8_lossy()) is none
    for flipped in [u8(1), 2, 4] {
      var damaged = copy bytes
      damaged[at] ^= flipped
      expect read(damaged.utf8_lossy()) is none
    }
  }
}

test "a file that has lost a line never gives other rules" {
  lines = json.pretty(write([bolt, samples.rules[0]])).lines()
  for at in 0..lines.size {
    found = read((lines[..at] + lines[at + 1..]).join("\n"))
    expect found is none or found == [bolt, samples.rules[0]]
  }
}

// A file with this text in place of another, and a checksum that's right for it.
fn edited(from: Str, to: Str) -> Text {
  encoded = json.encode([samples.rules[0], bolt])
  rules = encoded
    .replace(`,"marks":""`, "")
    .replace(`,"taking":"as_read"`, "")
    .replace(`,"marks_only":false`, "")
    .replace(from, to)
  "\{\"kind\":\"{kind}\",\"checksum\":{crc.crc32(0, rules)},\"rules\":{rules}}"
}

test "corners that no drag could reach are refused, even with the right checksum" {
  top = `"top_left":{"x":720,"y":600},"top_right":{"x":1640,"y":530}`
  expect read(edited(top, top.replace("720", "700")))?.last()?.frame.top_left.x == 700
  for unreachable in [
    `"top_left":{"x":1640,"y":530},"top_right":{"x":720,"y":600}`,
    top.replace("720", "199"),
    top.replace("600", "529"),
    top.replace("720", "9223372036854775807"),
    top.replace(`720,"y":600`, `1600,"y":2000`),
    top.replace(`720,"y":600`, `1639,"y":530`),
  ] {
    expect read(edited(top, unreachable)) is none
  }

  expect read(edited(`"bend":40`, `"bend":0`)) is none
}
