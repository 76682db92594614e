// The lemmas that carry what's proved of boxes and distances over to the ticks and words of a
// drawing.
part of drawing

// The stops are all of the ticks, each with its true distance and its label's box.
spec fn are_stops_of(stops: [Stop], offers: [Offer]) -> Bool {
  stops.size == offers.size and every id, stop in stops {
    stop.role == offers[id].words.role
      and stop.label == Label { id, bounds: offers[id].words.bounds }
      and is_at(stop, offers[id].tick)
  }
}

proof fn numbered_stop_is_numbered_offer(
  i: Int,
  offers: [Offer],
  stops: [Stop],
  placed: [Label],
  printed: [Words],
) {
  require 0 <= i < offers.size, are_stops_of(stops, offers), printed.size == placed.size
  require every k, label in placed {
    if 0 <= label.id < offers.size { is_copy(printed[k], offers[label.id].words) }
  }

  require stretches.is_numbered(stops[i], stops, placed)
  claim is_offer_numbered(offers[i], offers, printed)

  prove every id, stop in stops {
    if stop.is_in(placed) { is_printed(offers[id].words, printed) }
  }

  prove every low in 0..stops.size {
    every high in 0..stops.size {
      if stretches.closely_enclose(stops[low], stops[high], stops[i]) {
        closely_enclose(offers[low].tick, offers[high].tick, offers[i].tick)
      }
    }
  }
}

proof fn numbered_offer_is_numbered_tick(
  offer: Offer,
  offers: [Offer],
  scale: Scale,
  scales: [Scale],
  printed: [Words],
) {
  require every other in offers { is_from(other, scales) }
  require every other in scales { other.role != scale.role or identical(other, scale) }
  claim if offer.words.role == scale.role and is_offer_numbered(offer, offers, printed) {
    is_numbered(scale, offer.tick, printed)
  }

  prove every other in offers {
    if other.words.role == scale.role and is_printed(other.words, printed) {
      is_labeled(scale.role, other.tick, printed)
        and any tick in scale.ticks { identical(tick, other.tick) }
    }
  }
}
