// The terms that the owner has set, by the day from which they apply.
import time { Date }
import server/store
import ../share/terms { Terms, usual_terms }

pub type DatedTerms = store.Table<Date, Terms>

// A day has the latest terms that were set on it or before it, or else the usual ones.
pub fn on(saved: DatedTerms, date: Date) -> Terms {
  claim if every day: Date { day > date or saved.row(day) is none } {
    result == usual_terms
  } else {
    any first: Date { is_latest(saved, first, date) and saved.row(first) == result }
  }

  first = saved.keys_in(:all).last_where(it => it <= date) else return usual_terms
  prove is_latest(saved, first, date)
  saved.get(first) else panic("that key was just listed")
}

spec fn is_latest(saved: DatedTerms, first: Date, date: Date) -> Bool {
  first <= date and every day: Date {
    if first < day <= date { saved.row(day) is none }
  }
}

pub fn set_from(edit saved: DatedTerms, first: Date, terms: Terms) {
  // Earlier days keep their terms, and this day and every later one have the new ones.
  claim every date: Date {
    if date < first { identical(saved.row(date), (old saved).row(date)) }
  }

  claim every date: Date {
    on(saved, date) == if date < first { on(old saved, date) } else { terms }
  }

  for date in saved.keys_in(:all) {
    if date > first { saved.remove(date) }
  }

  saved.put(first, terms)
  prove every date: Date {
    if date >= first { is_latest(saved, first, date) }
  }

  prove every date: Date {
    every day: Date {
      if date < first {
        is_latest(saved, day, date) == is_latest(old saved, day, date)
      }
    }
  }
}
