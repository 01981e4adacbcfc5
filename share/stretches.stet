// Groups a day's meetings into stretches, and works out what each needs and costs.
import ./spans { Span }
import ./stretch_lemmas
import ./terms { Money, Terms }
import ./visits
import ./visits { Charge, fee, is_pay }

// Returns the stretches in order. The meetings may come in any order, and may overlap.
pub fn group(meetings: [Span], terms: Terms) -> List<Span> {
  // No meeting is left out, and there's a sufficient break between any two stretches.
  claim every meeting in meetings { result.any(stretch => stretch.contains(meeting)) }
  claim every j in 0..result.size {
    every i in 0..j { result[i].end + terms.sufficient_break <= result[j].start }
  }

  // Nobody pays for time before the first meeting or after the last, or for a sufficient break.
  claim every stretch in result { is_unbroken(stretch, meetings, terms) }

  claim are_the_stretches(result, meetings, terms) and result.size <= meetings.size

  var stretches = List<Span>()
  in_order = meetings.sorted_by(meeting => meeting.start)
  for done, meeting in in_order {
    invariant every i in 0..done { stretches.any(stretch => stretch.contains(in_order[i])) }

    spec earlier = stretches
    if edit stretches.last() is some(last) and meeting.start < last.end + terms.sufficient_break {
      last.end = max(last.end, meeting.end)
    } else {
      stretches.push(meeting)
    }

    // A stretch only ever grows, and this meeting is in the last one.
    prove every i in 0..earlier.size { stretches[i].contains(earlier[i]) }
    prove stretches[stretches.size - 1].contains(meeting)
  }

  proof stretch_lemmas.none_is_missing(stretches, meetings, terms)
  stretches
}

pub spec fn is_unbroken(stretch: Span, meetings: [Span], terms: Terms) -> Bool {
  longest_gap = terms.sufficient_break - 1
  meetings.any(first => first.start == stretch.start)
    and meetings.any(last => last.end == stretch.end)
    and every minute in stretch.start..stretch.end {
      meetings.any(meeting => meeting.start <= minute < meeting.end + longest_gap)
    }
}

// What a stretch is, with no word of how to find one.
pub spec fn is_stretch(span: Span, meetings: [Span], terms: Terms) -> Bool {
  is_unbroken(span, meetings, terms)
    and meetings.all(meeting => span.contains(meeting) or has_break(span, meeting, terms))
}

pub spec fn has_break(a: Span, b: Span, terms: Terms) -> Bool {
  a.end + terms.sufficient_break <= b.start or b.end + terms.sufficient_break <= a.start
}

// Whether the list has each of the meetings' stretches once, and nothing else.
pub spec fn are_the_stretches(list: [Span], meetings: [Span], terms: Terms) -> Bool {
  list.all_distinct(it => it)
    and every span: Span { list.has(span) == is_stretch(span, meetings, terms) }
}

pub type Headcount = Int where 1 <= it <= 2

pub fn interpreters_needed(stretch: Span, terms: Terms) -> Headcount {
  if stretch.minutes() > terms.solo_limit { 2 } else { 1 }
}

// What a stretch would cost if it were alone in its day, which makes it one visit for each seat.
pub fn cost(stretch: Span, terms: Terms) -> Money {
  claim result.units
    == fee(stretch, terms).units
      * if stretch.end - stretch.start > terms.solo_limit { 2 } else { 1 }

  fee(stretch, terms) * interpreters_needed(stretch, terms)
}

// The pay of one interpreter who takes every stretch, and of a second who takes those for a pair.
pub fn cost_of_day(meetings: [Span], terms: Terms) -> Money {
  claim is_cost(result.units, group(meetings, terms), terms)

  // Sharing never costs more.
  claim result.units <= total_cents(group(meetings, terms), terms)

  // With sharing off, each stretch is charged once, and nothing else is.
  claim every list: List<Span> {
    if not terms.shares_fees and are_the_stretches(list, meetings, terms) {
      result.units == total_cents(list, terms)
    }
  }

  found = group(meetings, terms)
  prove every list: List<Span> {
    if are_the_stretches(list, meetings, terms) {
      total_cents(found, terms) == total_cents(list, terms)
    }
  } by {
    stretch_lemmas.order_is_ignored(found, list, meetings, terms)
  }

  (first, second) = (visits.pay(found, terms), visits.pay(in_pairs(found, terms), terms))
  proof stretch_lemmas.two_seats(first.units, second.units, found, terms)
  first + second
}

// Divides a day's cost among the seats of its stretches.
pub fn seats(stretches: [Span], terms: Terms) -> List<Charge> {
  claim is_cost(result.sum(it => it.fee.units), stretches, terms)

  (first, second) =
    (visits.charges(stretches, terms), visits.charges(in_pairs(stretches, terms), terms))
  proof stretch_lemmas.two_seats(
    first.sum(it => it.fee.units),
    second.sum(it => it.fee.units),
    stretches,
    terms,
  )
  first + second
}

fn in_pairs(stretches: [Span], terms: Terms) -> List<Span> {
  claim result == beyond_solo_limit(stretches, terms)

  stretches.filter(stretch => interpreters_needed(stretch, terms) == 2)
}

pub spec fn beyond_solo_limit(stretches: [Span], terms: Terms) -> [Span] {
  stretches.filter(it => it.end - it.start > terms.solo_limit)
}

// Whether it's one interpreter's pay for all of these, and another's for those that need a pair.
pub spec fn is_cost(cents: Int, stretches: [Span], terms: Terms) -> Bool {
  opaque
  any first: Int {
    is_pay(first, stretches, terms)
      and is_pay(cents - first, beyond_solo_limit(stretches, terms), terms)
  }
}

pub spec fn total_cents(stretches: [Span], terms: Terms) -> Int {
  stretches.sum(it => cost(it, terms).units)
}
