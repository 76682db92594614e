// The lemmas that carry what's proved of boxes and distances over to the ticks and words of a
// drawing.
part of drawing

proof fn labels_carry_over_to_words(i: Int, offers: [Offer], placed: [Label], printed: [Words]) {
  require 0 <= i < offers.size, printed.size == placed.size
  require every id, offer in offers { offer.id == id }
  require every k, label in placed {
    if 0 <= label.id < offers.size { is_copy(printed[k], offers[label.id].words) }
  }

  require stretches.is_numbered(offers[i], offers, placed)
  claim is_offer_numbered(offers[i], offers, printed)

  prove every offer in offers {
    if offer.is_in(placed) { is_printed(offer.words, printed) }
  }
}

proof fn numbered_offer_is_numbered_tick(
  offer: Offer,
  offers: [Offer],
  scale: Scale,
  scales: [Scale],
  printed: [Words],
) {
  require every other in offers { is_from(other, scales) }
  require every other in scales { other.role != scale.role or identical(other, scale) }
  claim if offer.words.role == scale.role and is_offer_numbered(offer, offers, printed) {
    is_numbered(scale, offer.tick, printed)
  }

  prove every other in offers {
    if other.words.role == scale.role and is_printed(other.words, printed) {
      is_labeled(scale.role, other.tick, printed)
        and any tick in scale.ticks { identical(tick, other.tick) }
    }
  }
}
