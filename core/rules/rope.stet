// What a list of contacts means, for the claims.
//
// It stands for a rope that runs straight from each corner to the next, and at each contact turns
// toward the peg's side: by less than a full circle, and then by one more for each wrap. Such a
// rope has no slack. If a contact weren't needed, or were on the wrong side, the rope would have to
// go the long way around its peg, and that would show in its crossings.

import ../funnel { Contact, Touch }
import ../geometry { Point, lean }
import ../record { Crossing, segment_crossings }
import ./legs { circling, is_leg }
import ./trail { Trail, crossing_count }
import ./walk { north_side }

// Whether the contacts are pegs, and are all the pegs that the rope touches, with none split in
// two.
pub spec fn touches_just(pegs: [Point], start: Point, contacts: [Contact], end: Point) -> Bool {
  if contacts.size == 0 and start == end { return not pegs.has(start) }
  is_leg(pegs, contacts.last()?.peg else start, end) and every at, contact in contacts {
    pegs.has(contact.peg) and is_leg(pegs, contacts.get(at - 1)?.peg else start, contact.peg)
  }
}

// Every crossing that the rope makes, in order, with none canceled. The pegs have to be sorted.
pub spec fn crossings(pegs: [Point], start: Point, contacts: [Contact], end: Point) -> [Crossing] {
  last = contacts.last() else return segment_crossings(pegs, start, end)
  earlier = contacts[..contacts.size - 1]
  crossings(pegs, start, earlier, last.peg)
    + circling(last.peg, last.side, crossings_at(earlier.last()?.peg else start, last, end))
    + segment_crossings(pegs, last.peg, end)
}

// How often the rope crosses a peg's own ray as it goes around that peg.
pub spec fn crossings_at(before: Point, contact: Contact, after: Point) -> Int {
  arrives_north = contact.side == north_side(before < contact.peg)
  leaves_north = contact.side == north_side(contact.peg < after)
  own_bend = if arrives_north or leaves_north { 1 } else { 0 }

  // A bend of over half a circle that ends on the same half of the peg has been around the other.
  goes_around = arrives_north == leaves_north and lean(contact.side, before, contact.peg, after) < 0
  contact.wraps + own_bend + if goes_around { 1 } else { 0 }
}

pub spec fn stands_for(contact: Contact, before: Point, touch: Touch, after: Point) -> Bool {
  contact.peg == touch.peg
    and contact.side == touch.side
    and crossings_at(before, contact, after) == crossing_count(before, touch)
}

pub proof fn follows_the_trail(pegs: [Point], trail: Trail, contacts: [Contact], end: Point) {
  require contacts.size == trail.touches.size
  require every at, touch in trail.touches {
    stands_for(contacts[at], trail.before(at), touch, trail.touches.get(at + 1)?.peg else end)
  }

  decreases contacts.size
  claim crossings(pegs, trail.start, contacts, end)
    == trail.crossings(pegs) + segment_crossings(pegs, trail.apex(), end)

  if contacts.size > 0 {
    follows_the_trail(pegs, trail.without_last(), contacts[..contacts.size - 1], trail.apex())
  }
}

pub proof fn ignores_order_of_pegs(
  a: [Point],
  b: [Point],
  start: Point,
  contacts: [Contact],
  end: Point,
) {
  require touches_just(a, start, contacts, end)
  require every peg: Point { a.has(peg) == b.has(peg) }
  claim touches_just(b, start, contacts, end)

  prove every peg in b { a.has(peg) }
}
