// The scales of a chart, with their titles and the labels that there's room for.
import ./bounds { Bounds, bounds_round }
import ./chart { Chart, PlacedTick, Scale, are_measured }
import ./counting
import ./expression { Role }
import ./frame { Frame, Handle }
import ./geometry { Point, Stroke }
import ./labels { Label, Space }
import ./numbers
import ./stretches { Stop }
import ./words { Words, is_label_of, kind_at }

part proofs/drawing

// The part of the sheet between its heading and its notes.
const area = Bounds { left: 20, top: 335, right: 1880, bottom: 2150 }

// Handles aren't printed, but labels keep clear of them so that none is hidden on the screen.
const handle_size = Point { x: 60.0, y: 60.0 }

pub data Drawing { scales: List<Scale>, words: List<Words> }

// A tick, with the label that it could have.
data Offer { tick: PlacedTick, words: Words }

// Whether a scale may print the tick at this index, and its number.
spec fn is_printable(scale: Scale, index: Int) -> Bool {
  scale.is_graduated or kind_at(scale, index) == :end
}

spec fn is_copy(words: Words, wanted: Words) -> Bool {
  (now, before, (x, y)) = (words.bounds, wanted.bounds, words.move)
  identical(Words { ..words, move: wanted.move, bounds: before }, wanted)
    and now.left == before.left + x
    and now.right == before.right + x
    and now.top == before.top + y
    and now.bottom == before.bottom + y
}

spec fn is_printed(wanted: Words, printed: [Words]) -> Bool {
  any words in printed { is_copy(words, wanted) }
}

spec fn is_labeled(role: Role, tick: PlacedTick, printed: [Words]) -> Bool {
  any words in printed { is_label_of(words, role, tick) }
}

spec fn are_apart(printed: [Words]) -> Bool {
  every later in 0..printed.size {
    every earlier in 0..later { not printed[earlier].bounds.overlaps(printed[later].bounds) }
  }
}

spec fn has_room(wanted: Words, printed: [Words], space: Space) -> Bool {
  space.allows(wanted.bounds)
    and every words in printed { not words.bounds.overlaps(wanted.bounds) }
}

// Whether a tick is at or between two that are at most 25 mm apart, give or take the rounding.
spec fn closely_enclose(below: PlacedTick, above: PlacedTick, tick: PlacedTick) -> Bool {
  below.along - 0.02 <= tick.along <= above.along + 0.02 and above.along - below.along <= 250.02
}

spec fn is_numbered(scale: Scale, tick: PlacedTick, printed: [Words]) -> Bool {
  any below in scale.ticks {
    any above in scale.ticks {
      is_labeled(scale.role, below, printed)
        and is_labeled(scale.role, above, printed)
        and closely_enclose(below, above, tick)
    }
  }
}

// `titles` has the lines that name each scale.
pub fn Drawing.new(chart: Chart, titles: [List<Text>], ungraduated: [Role] = []) -> Drawing {
  claim result.scales.map(scale => scale.role) == [Role.answer, Role.first, Role.second]
  claim every scale in result.scales {
    chart.has_true_ticks(scale)
      and chart.has_round_ticks(scale)
      and chart.has_ordered_ticks(scale)
      and are_measured(scale.ticks)
  }

  // Graduated or not, a scale has all of the ticks that were chosen for it.
  claim every scale in result.scales {
    scale.is_graduated != ungraduated.has(scale.role)
      and identical(scale.ticks, chart.scale(scale.role).ticks)
  }

  // Each scale has its title and both of its ends, and no labels collide.
  claim every scale in result.scales {
    if Words.title(scale, titles[Int(scale.role)]) returns wanted {
      is_printed(wanted, result.words)
    }
  }

  claim every scale in result.scales {
    every i in [0, scale.ticks.size - 1] {
      if Words.number(scale, i) returns wanted { is_printed(wanted, result.words) }
    }
  }

  claim are_apart(result.words)

  // Every number belongs to a tick that may be printed, and only an end's is ever moved away from
  // it.
  claim every words in result.words {
    words.kind == :title or any scale in result.scales {
      any i, tick in scale.ticks {
        is_printable(scale, i)
          and is_label_of(words, scale.role, tick)
          and words.lines == [numbers.write(tick.value)]
      }
    }
  }

  spec space = free_space(chart.frame, result.scales)
  claim every words in result.words {
    words.kind != :figure or (words.move == (0, 0) and space.allows(words.bounds))
  }

  // A tick is only left in a bare stretch if there's no room for its label.
  claim every scale in result.scales {
    every i, tick in scale.ticks {
      if is_printable(scale, i) and Words.number(scale, i) returns wanted {
        is_numbered(scale, tick, result.words) or not has_room(wanted, result.words, space)
      }
    }
  }

  scales =
    Role.all.map(role => Scale { ..chart.scale(role), is_graduated: not ungraduated.has(role) })
  headings = scales.map(scale => Words.title(scale, titles[Int(scale.role)]))
  offered = offers(scales)
  words = choose(offered, headings, free_space(chart.frame, scales))

  prove every scale in scales {
    every offer in offered {
      if offer.words.role == scale.role and is_offer_numbered(offer, offered, words) {
        is_numbered(scale, offer.tick, words)
      }
    }
  } by {
    numbered_offer_is_numbered_tick(offer, offered, scale, scales, words)
  }

  Drawing { scales, words }
}

pub fn free_space(frame: Frame, scales: [Scale]) -> Space {
  handles = Handle.all.map(handle => bounds_round(frame.handle_at(handle), handle_size))
  Space { area, ink: scales.flat_map(ink) + handles }
}

spec fn is_offer(offer: Offer, scale: Scale, index: Int) -> Bool {
  identical(offer.tick, scale.ticks[index])
    and is_label_of(offer.words, scale.role, offer.tick)
    and offer.words.lines == [numbers.write(offer.tick.value)]
    and identical(offer.words, Words.number(scale, index))
}

spec fn is_offered(scale: Scale, index: Int, offers: [Offer]) -> Bool {
  if is_printable(scale, index) {
    any offer in offers { is_offer(offer, scale, index) }
  }
}

spec fn is_from(offer: Offer, scales: [Scale]) -> Bool {
  any scale in scales {
    any i in 0..scale.ticks.size { is_printable(scale, i) and is_offer(offer, scale, i) }
  }
}

fn offers(scales: [Scale]) -> List<Offer> {
  claim every scale in scales {
    every i in 0..scale.ticks.size { is_offered(scale, i, result) }
  }

  claim every offer in result { is_from(offer, scales) }

  var found = List<Offer>()
  for done, scale in scales {
    invariant every offer in found { is_from(offer, scales) }

    for i, tick in scale.ticks {
      invariant every seen in scales[..done] {
        every j in 0..seen.ticks.size { is_offered(seen, j, found) }
      }

      invariant every j in 0..i { is_offered(scale, j, found) }
      invariant every offer in found { is_from(offer, scales) }

      if scale.is_graduated or scale.is_end(i) {
        found.push(Offer { tick, words: Words.number(scale, i) })
      }
    }
  }

  found
}

spec fn is_offer_numbered(offer: Offer, offers: [Offer], printed: [Words]) -> Bool {
  any below in offers {
    any above in offers {
      below.words.role == offer.words.role
        and above.words.role == offer.words.role
        and is_printed(below.words, printed)
        and is_printed(above.words, printed)
        and closely_enclose(below.tick, above.tick, offer.tick)
    }
  }
}

// Picks the labels to print, and moves the titles and the ends' labels until they're clear.
fn choose(offers: [Offer], titles: [Words], space: Space) -> List<Words> {
  proved require every offer in offers { offer.words.move == (0, 0) }
  proved require every words in titles { words.kind == :title and words.move == (0, 0) }
  claim are_apart(result)
  claim every offer in offers {
    offer.words.kind == :figure or is_printed(offer.words, result)
  }

  claim every words in titles { is_printed(words, result) }
  claim every words in result {
    words.kind == :title or any offer in offers { is_copy(words, offer.words) }
  }

  claim every words in result {
    words.kind != :figure or (words.move == (0, 0) and space.allows(words.bounds))
  }

  claim every offer in offers {
    is_offer_numbered(offer, offers, result) or not has_room(offer.words, result, space)
  }

  // A label's id is its position here, which for a tick's label is also that of its offer.
  wanted = offers.map(offer => offer.words) + titles
  boxes = List.filled_by(wanted.size, id => Label { id, bounds: wanted[id].bounds })

  // Ticks whose rows have room for labels come first, starting with the widest divisions.
  essential = boxes.filter(box => wanted[box.id].kind != :figure)
  roomy = boxes
    .filter(box => wanted[box.id].kind == :figure and is_roomy(wanted[box.id], offers[box.id].tick))
    .sorted_by(box => -offers[box.id].tick.chosen.room)
  stops = List.filled_by(offers.size, id => stop_at(wanted[id].role, offers[id].tick, boxes[id]))
  filled = stretches.fill(labels.arrange(essential, roomy, space), stops, space)
  placed =
    counting.number_blanks(filled, offers.map(offer => offer.tick), boxes[..offers.size], space)
  printed = placed.map(label => wanted[label.id].moved_to(label.bounds))

  prove every i in 0..offers.size {
    is_offer_numbered(offers[i], offers, printed) or not has_room(offers[i].words, printed, space)
  } by {
    if stretches.is_numbered(stops[i], stops, placed) {
      numbered_stop_is_numbered_offer(i, offers, stops, placed, printed)
    } else {
      prove not stretches.has_room(stops[i], placed, space)
    }
  }

  printed
}

// Labels take more of a scale that runs across the sheet than of one that runs up it.
fn is_roomy(words: Words, tick: PlacedTick) -> Bool {
  size = words.size()
  needed = 1.05 * min(size.y / tick.outward.x.abs(), size.x / tick.outward.y.abs())
  tick.chosen.room >= max(needed, size.y)
}

spec fn is_at(stop: Stop, tick: PlacedTick) -> Bool {
  stop.along <= 1_000_000_000
    and -1.0 <= tick.along <= 2e7
    and (F64(stop.along) - 100.0 * tick.along).abs() <= 0.6
}

fn stop_at(role: Role, tick: PlacedTick, label: Label) -> Stop {
  claim result.role == role and result.label == label and is_at(result, tick)

  (digits, _) = tick.value.decimal_digits() else panic("a tick's value is finite")
  micrometres =
    (100.0 * tick.along).round().to_int(0, 1_000_000_000) else panic("a scale's length is finite")
  Stop { role, along: micrometres, digits: digits.abs(), label }
}

// Ticks are closer together than a label is high, so one that misses them all is off the scale.
fn ink(scale: Scale) -> List<Bounds> {
  scale.ticks.map(tick => bounds_round(tick.point.plus(tick.outward.times(8.0)), Point {
    x: 20.0,
    y: 20.0,
  }))
}

// A tick is long if it has a label. Any other is printed only if it can be counted from those.
pub fn Drawing.tick_strokes(self, scale: Scale) -> List<Stroke> {
  claim scale.is_graduated
    or identical(
      result.map(it => it.from),
      [0, scale.ticks.size - 1].map(i => scale.ticks[i].point),
    )

  if not scale.is_graduated {
    return [0, scale.ticks.size - 1].map(end => scale.ticks[end].stroke(:long))
  }

  labeled = @words
    .filter(words => words.role == scale.role and words.kind != :title)
    .map(words => words.anchor)
  var strokes: List<Stroke> = [scale.ticks[0].stroke(:long)], start = 0
  for end in 1..scale.ticks.size {
    numbered = scale.ticks[end].stroke(:long)
    if not labeled.has(numbered.to) { continue }

    for (tick, length) in counting.printed(scale.ticks[start..end + 1]) {
      strokes.push(tick.stroke(length))
    }

    strokes.push(numbered)
    start = end
  }

  strokes
}
