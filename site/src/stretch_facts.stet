// What several screens ask about a stretch. cover_status.stet has the questions about its cover.
import ../../share/visits { Charge }
import ../../src/agenda { Offer, Stretch }

// A stretch stays open, or ticked, while it grows or shrinks.
pub fn is_same_stretch(a: Offer, b: Offer) -> Bool { a.date == b.date and a.span.overlaps(b.span) }

pub fn own_charges(stretch: Stretch) -> List<Charge> {
  stretch.booked.filter(booked => booked.is_mine).filter_map(booked => booked.charge)
}
