// The ticks that could be numbered. Each step that picks numbers picks among these offers.
import ./chart { PlacedTick, Scale }
import ./expression { Role }
import ./labels { Label }
import ./numbers
import ./words { Words, is_label_of, kind_at }

// A tick, with the number that it has or could have.
pub type Offer {
  // Its position among the chart's offers, which is the id of its label too.
  pub readonly id: Int,
  pub readonly tick: PlacedTick,
  pub readonly words: Words,
  // How far it is along its scale. Whole numbers let stretches be compared exactly.
  pub readonly micrometres: Size,
  // Its value's significant digits, such as 25 for 2500 or −0.25.
  pub readonly digits: Size,
}
  claim @micrometres <= 1_000_000_000 and -1.0 <= @tick.along <= 2e7
  claim (F64(@micrometres) - 100.0 * @tick.along).abs() <= 0.6

pub fn Offer.new(id: Int, tick: PlacedTick, words: Words) -> Offer {
  claim result.id == id and identical(result.tick, tick) and identical(result.words, words)

  (digits, _) = tick.value.decimal_digits() else panic("a tick's value is finite")
  micrometres =
    (100.0 * tick.along).round().to_int(0, 1_000_000_000) else panic("a scale's length is finite")
  Offer { id, tick, words, micrometres, digits: digits.abs() }
}

pub fn Offer.role(self) -> Role { @words.role }

pub fn Offer.label(self) -> Label { Label { id: @id, bounds: @words.bounds } }

// It goes by the id, since an end's label may have been moved.
pub fn Offer.is_in(self, printed: [Label]) -> Bool { printed.any(label => label.id == @id) }

// Whether all of the ticks in its row have room for numbers. Those take more of a scale that runs
// across the sheet than of one that runs up it.
pub fn Offer.is_roomy(self) -> Bool {
  size = @words.size()
  needed = 1.05 * min(size.y / @tick.outward.x.abs(), size.x / @tick.outward.y.abs())
  @tick.chosen.room >= max(needed, size.y)
}

// Whether a scale may print the tick at this index, and its number.
pub spec fn is_printable(scale: Scale, index: Int) -> Bool {
  scale.is_graduated or kind_at(scale, index) == :end
}

spec fn is_offer(offer: Offer, scale: Scale, index: Int) -> Bool {
  identical(offer.tick, scale.ticks[index])
    and is_label_of(offer.words, scale.role, offer.tick)
    and offer.words.tick_index == index
    and offer.words.lines == [numbers.write(offer.tick.value)]
    and identical(offer.words, Words.number(scale, index))
}

spec fn is_offered(scale: Scale, index: Int, offers: [Offer]) -> Bool {
  if is_printable(scale, index) {
    any offer in offers { is_offer(offer, scale, index) }
  }
}

pub spec fn is_from(offer: Offer, scales: [Scale]) -> Bool {
  any scale in scales {
    any i in 0..scale.ticks.size { is_printable(scale, i) and is_offer(offer, scale, i) }
  }
}

pub fn Offer.all_on(scales: [Scale]) -> List<Offer> {
  claim every scale in scales {
    every i in 0..scale.ticks.size { is_offered(scale, i, result) }
  }

  claim every id, offer in result { offer.id == id and is_from(offer, scales) }

  var found = List<Offer>()
  for done, scale in scales {
    for i, tick in scale.ticks {
      invariant every seen in scales[..done] {
        every j in 0..seen.ticks.size { is_offered(seen, j, found) }
      }

      invariant every id, offer in found { offer.id == id and is_from(offer, scales) }

      if scale.is_graduated or scale.is_end(i) {
        found.push(Offer(found.size, tick, Words.number(scale, i)))
      }
    }
  }

  found
}
