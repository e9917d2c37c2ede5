// The offers that the clerk picks from once no question would help.
import ./addresses { Route }
import ./candidates { Candidate, routes_of }
import ./scans { Scan }

pub const max_offers = 6

// One address, or all of those that are on one route. The slip lists these. A tray key makes one
// too, even at a question, out of what's still possible on its route.
pub data Offer { route: Route, candidates: List<Candidate> }

pub spec fn Offer.is_drawn_from(self, found: [Candidate]) -> Bool {
  not @candidates.is_empty() and every it in @candidates { found.has(it) and it.route() == @route }
}

// Each candidate is under exactly one offer, and nothing else is under any.
pub spec fn share_out(offers: [Offer], found: [Candidate]) -> Bool {
  every offer in offers { offer.is_drawn_from(found) }
    and every candidate in found {
      any offer in offers { offer.candidates.has(candidate) }
    }
    and every i in 0..offers.size {
      every j in 0..i {
        every candidate in offers[i].candidates { not offers[j].candidates.has(candidate) }
      }
    }
}

pub spec fn are_singly_or_by_route(offers: [Offer], found: [Candidate]) -> Bool {
  if found.size <= max_offers {
    every offer in offers { offer.candidates.size == 1 }
  } else {
    offers.map(offer => offer.route) == routes_of(found)
  }
}

// A few addresses are offered one by one, the likeliest first. More are offered route by route.
pub fn offers_of(scan: Scan, found: [Candidate]) -> List<Offer> {
  claim share_out(result, found) and are_singly_or_by_route(result, found)

  if found.size > max_offers {
    return routes_of(found)
      .map(route => Offer { route, candidates: found.filter(it => it.route() == route) })
  }

  // A directory may list a stretch or an order twice.
  Set.of(found)
    .keys()
    .sorted_by(it => scan.fit(it.door).map(fit => Int(fit)) else 0)
    .map(it => Offer { route: it.route(), candidates: [it] })
}
