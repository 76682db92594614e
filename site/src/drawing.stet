// The scales of a chart, with their titles and the labels that there's room for.
import ./bounds { Bounds, bounds_round }
import ./chart { Chart, PlacedTick, Scale, are_measured }
import ./counting
import ./expression { Role }
import ./frame { Frame, Handle }
import ./geometry { Point, Stroke }
import ./labels { Label, Space }
import ./numbers
import ./offers { Offer, is_from, is_printable }
import ./stretches
import ./words { Words, is_label_of }

part proofs/drawing

// The part of the sheet between its heading and its notes.
const area = Bounds { left: 20, top: 335, right: 1880, bottom: 2150 }

// Handles aren't printed, but labels keep clear of them so that none is hidden on the screen.
const handle_size = Point { x: 60.0, y: 60.0 }

pub data Drawing { scales: List<Scale>, words: List<Words> }

spec fn is_copy(words: Words, wanted: Words) -> Bool {
  (now, before, (x, y)) = (words.bounds, wanted.bounds, words.move)
  identical(Words { ..words, move: wanted.move, bounds: before }, wanted)
    and now.left == before.left + x
    and now.right == before.right + x
    and now.top == before.top + y
    and now.bottom == before.bottom + y
}

spec fn is_printed(wanted: Words, printed: [Words]) -> Bool {
  any words in printed { is_copy(words, wanted) }
}

spec fn is_labeled(role: Role, tick: PlacedTick, printed: [Words]) -> Bool {
  any words in printed { is_label_of(words, role, tick) }
}

spec fn are_apart(printed: [Words]) -> Bool {
  every later in 0..printed.size {
    every earlier in 0..later { not printed[earlier].bounds.overlaps(printed[later].bounds) }
  }
}

spec fn has_room(wanted: Words, printed: [Words], space: Space) -> Bool {
  space.allows(wanted.bounds)
    and every words in printed { not words.bounds.overlaps(wanted.bounds) }
}

// Whether a tick is at or between two that are at most 25 mm apart, give or take the rounding.
spec fn closely_enclose(below: PlacedTick, above: PlacedTick, tick: PlacedTick) -> Bool {
  below.along - 0.02 <= tick.along <= above.along + 0.02 and above.along - below.along <= 250.02
}

spec fn is_numbered(scale: Scale, tick: PlacedTick, printed: [Words]) -> Bool {
  any below in scale.ticks {
    any above in scale.ticks {
      is_labeled(scale.role, below, printed)
        and is_labeled(scale.role, above, printed)
        and closely_enclose(below, above, tick)
    }
  }
}

// `titles` has the lines that name each scale.
pub fn Drawing.new(chart: Chart, titles: [List<Text>], ungraduated: [Role] = []) -> Drawing {
  claim result.scales.map(scale => scale.role) == [Role.answer, Role.first, Role.second]
  claim every scale in result.scales {
    chart.has_true_ticks(scale)
      and chart.has_round_ticks(scale)
      and chart.has_ordered_ticks(scale)
      and are_measured(scale.ticks)
  }

  // Graduated or not, a scale has all of the ticks that were chosen for it.
  claim every scale in result.scales {
    scale.is_graduated != ungraduated.has(scale.role)
      and identical(scale.ticks, chart.scale(scale.role).ticks)
  }

  // Each scale has its title and both of its ends, and no labels collide.
  claim every scale in result.scales {
    if Words.title(scale, titles[Int(scale.role)]) returns wanted {
      is_printed(wanted, result.words)
    }
  }

  claim every scale in result.scales {
    every i in [0, scale.ticks.size - 1] {
      if Words.number(scale, i) returns wanted { is_printed(wanted, result.words) }
    }
  }

  claim are_apart(result.words)

  // Every number belongs to a tick that may be printed, and only an end's is ever moved away from
  // it.
  claim every words in result.words {
    words.kind == :title or any scale in result.scales {
      any i, tick in scale.ticks {
        is_printable(scale, i)
          and words.tick_index == i
          and is_label_of(words, scale.role, tick)
          and words.lines == [numbers.write(tick.value)]
      }
    }
  }

  spec space = free_space(chart.frame, result.scales)
  claim every words in result.words {
    words.kind != :figure or (words.move == (0, 0) and space.allows(words.bounds))
  }

  // A tick is only left in a bare stretch if there's no room for its label.
  claim every scale in result.scales {
    every i, tick in scale.ticks {
      if is_printable(scale, i) and Words.number(scale, i) returns wanted {
        is_numbered(scale, tick, result.words) or not has_room(wanted, result.words, space)
      }
    }
  }

  scales =
    Role.all.map(role => Scale { ..chart.scale(role), is_graduated: not ungraduated.has(role) })
  headings = scales.map(scale => Words.title(scale, titles[Int(scale.role)]))
  offered = Offer.all_on(scales)
  words = choose(offered, headings, free_space(chart.frame, scales))

  prove every scale in scales {
    every offer in offered {
      if offer.words.role == scale.role and is_offer_numbered(offer, offered, words) {
        is_numbered(scale, offer.tick, words)
      }
    }
  } by {
    numbered_offer_is_numbered_tick(offer, offered, scale, scales, words)
  }

  Drawing { scales, words }
}

pub fn free_space(frame: Frame, scales: [Scale]) -> Space {
  handles = Handle.all.map(handle => bounds_round(frame.handle_at(handle), handle_size))
  Space { area, ink: scales.flat_map(ink) + handles }
}

spec fn is_offer_numbered(offer: Offer, offers: [Offer], printed: [Words]) -> Bool {
  any below in offers {
    any above in offers {
      below.words.role == offer.words.role
        and above.words.role == offer.words.role
        and is_printed(below.words, printed)
        and is_printed(above.words, printed)
        and closely_enclose(below.tick, above.tick, offer.tick)
    }
  }
}

// Picks the labels to print, and moves the titles and the ends' labels until they're clear.
fn choose(offers: [Offer], titles: [Words], space: Space) -> List<Words> {
  proved require every id, offer in offers { offer.id == id and offer.words.move == (0, 0) }
  proved require every words in titles { words.kind == :title and words.move == (0, 0) }
  claim are_apart(result)
  claim every offer in offers {
    offer.words.kind == :figure or is_printed(offer.words, result)
  }

  claim every words in titles { is_printed(words, result) }
  claim every words in result {
    words.kind == :title or any offer in offers { is_copy(words, offer.words) }
  }

  claim every words in result {
    words.kind != :figure or (words.move == (0, 0) and space.allows(words.bounds))
  }

  claim every offer in offers {
    is_offer_numbered(offer, offers, result) or not has_room(offer.words, result, space)
  }

  // A label's id is its position here, so the titles' ids follow the offers'.
  wanted = offers.map(offer => offer.words) + titles
  boxes = List.filled_by(wanted.size, id => Label { id, bounds: wanted[id].bounds })
  essential = boxes.filter(box => wanted[box.id].kind != :figure)

  // Ticks whose rows have room for labels come first, starting with the widest divisions.
  roomy = offers
    .filter(offer => offer.words.kind == :figure and offer.is_roomy())
    .sorted_by(offer => -offer.tick.chosen.room)
  arranged = labels.arrange(essential, roomy.map(offer => offer.label()), space)

  // More are added where a scale is bare, and then where its ticks can't be counted.
  filled = stretches.fill(arranged, offers, space)
  placed = counting.number_blanks(filled, offers, space)
  printed = placed.map(label => wanted[label.id].moved_to(label.bounds))

  prove every i in 0..offers.size {
    is_offer_numbered(offers[i], offers, printed) or not has_room(offers[i].words, printed, space)
  } by {
    if stretches.is_numbered(offers[i], offers, placed) {
      labels_carry_over_to_words(i, offers, placed, printed)
    } else {
      prove not stretches.has_room(offers[i], placed, space)
    }
  }

  printed
}

// Ticks are closer together than a label is high, so one that misses them all is off the scale.
fn ink(scale: Scale) -> List<Bounds> {
  size = Point { x: 20.0, y: 20.0 }
  scale.ticks.map(tick => bounds_round(tick.point.plus(tick.outward.times(8.0)), size))
}

// A tick is long if it has a number. Any other is printed only if it can be counted from those.
pub fn Drawing.tick_strokes(self, scale: Scale) -> List<Stroke> {
  spec ends = [scale.ticks[0].point, scale.ticks[scale.ticks.size - 1].point]
  claim scale.is_graduated or identical(result.map(stroke => stroke.from), ends)

  if not scale.is_graduated {
    return [0, scale.ticks.size - 1].map(end => scale.ticks[end].stroke(:long))
  }

  numbered = @words
    .filter_map(words => if words.role == scale.role { words.tick_index } else { none })
    .sorted()
  var strokes: List<Stroke> = [scale.ticks[0].stroke(:long)]
  for i in 1..numbered.size {
    (from, to) = (numbered[i - 1], numbered[i])
    for (tick, length) in counting.printed(scale.ticks[from..to + 1]) {
      strokes.push(tick.stroke(length))
    }

    strokes.push(scale.ticks[to].stroke(:long))
  }

  strokes
}
