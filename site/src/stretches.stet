// Adds labels where a scale would otherwise go a long way without a number.
import ./labels { Label, Space, are_apart, is_clear_of }
import ./offers { Offer }

// A stretch between two neighboring labeled ticks is bare if it's longer than this, which is 25 mm.
const longest_micrometres = 25_000

fn is_power_of_ten(offer: Offer) -> Bool { offer.digits == 1 }

// Fewer figures are rounder. Of those with as many, a five comes first, and then an even one.
fn roughness(offer: Offer) -> (Int, Bool, Bool) {
  ("{offer.digits}".size, offer.digits % 5 != 0, offer.digits % 2 != 0)
}

// How far it is to the nearest labeled tick on each side.
fn gaps(offer: Offer, labeled: [Offer]) -> (Int, Int) {
  (role, here) = (offer.role(), offer.micrometres)
  var below = Int(Size.largest()), above = below
  for done, other in labeled {
    invariant below == Size.largest()
      or any seen in labeled[..done] { seen.role() == role and seen.micrometres == here - below }
    invariant above == Size.largest()
      or any seen in labeled[..done] { seen.role() == role and seen.micrometres == here + above }
    invariant every seen in labeled[..done] {
      seen.role() != role
        or ((seen.micrometres > here or seen.micrometres <= here - below)
          and (seen.micrometres < here or seen.micrometres >= here + above))
    }

    if other.role() != role { continue }
    if other.micrometres <= here { below = min(below, here - other.micrometres) }
    if other.micrometres >= here { above = min(above, other.micrometres - here) }
  }

  (below, above)
}

fn is_bare(offer: Offer, labeled: [Offer]) -> Bool {
  claim result == not is_enclosed(offer, labeled)

  (below, above) = gaps(offer, labeled)
  below + above > longest_micrometres
}

// Whether a tick is at or between two labeled ones of its scale that are at most 25 mm apart.
spec fn is_enclosed(offer: Offer, labeled: [Offer]) -> Bool {
  any below in labeled {
    any above in labeled { closely_enclose(below, above, offer) }
  }
}

pub spec fn closely_enclose(below: Offer, above: Offer, offer: Offer) -> Bool {
  below.role() == offer.role()
    and above.role() == offer.role()
    and below.micrometres <= offer.micrometres <= above.micrometres
    and above.micrometres - below.micrometres <= 25_000
}

// The same, where the labeled ticks are those whose labels are `printed`.
pub spec fn is_numbered(offer: Offer, offers: [Offer], printed: [Label]) -> Bool {
  any below in offers {
    any above in offers {
      below.is_in(printed) and above.is_in(printed) and closely_enclose(below, above, offer)
    }
  }
}

spec fn is_among(offer: Offer, offers: [Offer]) -> Bool {
  any other in offers { identical(other, offer) }
}

pub spec fn has_room(offer: Offer, printed: [Label], space: Space) -> Bool {
  space.allows(offer.words.bounds) and is_clear_of(printed, offer.words.bounds)
}

spec fn has_powers_of_ten(
  printed: [Label],
  arranged: [Label],
  offers: [Offer],
  space: Space,
) -> Bool {
  every offer in offers {
    if offer.digits == 1 and not is_numbered(offer, offers, arranged) {
      offer.is_in(printed) or not has_room(offer, printed, space)
    }
  }
}

spec fn adds_only_where_bare(
  printed: [Label],
  arranged: [Label],
  offers: [Offer],
  space: Space,
) -> Bool {
  printed.starts_with(arranged) and every label in printed[arranged.size..] {
    space.allows(label.bounds) and any offer in offers {
      offer.label() == label and not is_numbered(offer, offers, arranged)
    }
  }
}

// Adds to the labels that have been `arranged`, until each bare stretch is gone or has no room.
pub fn fill(arranged: [Label], offers: [Offer], space: Space) -> List<Label> {
  proved require are_apart(arranged)
  claim every offer in offers {
    is_numbered(offer, offers, result) or not has_room(offer, result, space)
  }

  claim has_powers_of_ten(result, arranged, offers, space)
  claim are_apart(result) and adds_only_where_bare(result, arranged, offers, space)

  var placed = arranged.list(), labeled = offers.filter(offer => offer.is_in(arranged))
  var waiting = offers.filter(offer => is_bare(offer, labeled) and space.allows(offer.words.bounds))

  prove every offer in waiting {
    is_among(offer, offers)
      and space.allows(offer.words.bounds)
      and not is_numbered(offer, offers, arranged)
  }

  prove every offer in offers {
    is_among(offer, waiting)
      or is_numbered(offer, offers, arranged)
      or not space.allows(offer.words.bounds)
  }

  // All of the powers of ten are wanted, even if fewer would do.
  for done, offer in waiting {
    invariant are_apart(placed) and adds_only_where_bare(placed, arranged, offers, space)
    invariant every other in labeled { is_among(other, offers) and other.is_in(placed) }
    invariant every seen in waiting[..done] {
      seen.digits != 1 or seen.is_in(placed) or not is_clear_of(placed, seen.words.bounds)
    }

    if is_power_of_ten(offer) and is_clear_of(placed, offer.words.bounds) {
      placed.push(offer.label())
      labeled.push(offer)
    }
  }

  loop {
    invariant are_apart(placed) and adds_only_where_bare(placed, arranged, offers, space)
    invariant every other in labeled { is_among(other, offers) and other.is_in(placed) }
    invariant every offer in waiting {
      is_among(offer, offers)
        and space.allows(offer.words.bounds)
        and not is_numbered(offer, offers, arranged)
    }

    invariant every offer in offers {
      is_among(offer, waiting)
        or is_numbered(offer, offers, placed)
        or not has_room(offer, placed, space)
    }

    invariant has_powers_of_ten(placed, arranged, offers, space)

    waiting.retain(offer => is_bare(offer, labeled) and is_clear_of(placed, offer.words.bounds))

    // Of two that are as round, the one that's farther from a label divides its stretch better.
    next = waiting.min_by(offer => {
      (below, above) = gaps(offer, labeled)
      (roughness(offer), -min(below, above))
    }) else return placed

    placed.push(next.label())
    labeled.push(next)
  }
}
