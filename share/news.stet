// What someone is told when another person's change affects them. It has times and names, and never
// what a meeting is about.
import json { Json }
import locale
import time { Date }
import ./spans { Minute, Span }
import ./wording { clock, day_and_hours, hours, weekly_days, zone_label }

pub data Occasion { date: Date, span: Span }

pub type News =
  | booking_canceled(Occasion)
  | booking_released(Occasion)
  | booking_shortened(was: Occasion, remaining: List<Span>)
  | booking_outgrown(was: Occasion, stretch: Span)
  | booking_altered(Occasion)
  | cover_lost(Occasion)
  | meeting_added(name: Text, occasion: Occasion)
  | meeting_moved(name: Text, was: Occasion, occasion: Occasion)
  | meeting_edited(name: Text, occasion: Occasion)
  | meeting_canceled(name: Text, occasion: Occasion)
  | new_terms
  | new_zone(zone: Text, first: Date)  // `first` is their next day that it affects.
  | booking_on_site(Occasion)
  // `left_at` is none if it hadn't begun.
  | withdrawal(name: Text, was: Occasion, left_at: Minute?)
  | meetings_added(name: Text, span: Span, dates: List<Date>)
  | booking_counts_again(Occasion)
  | booking_not_counted(Occasion)  // This is for someone who can't claim the stretch again.

pub News is Json
pub Occasion is Json

pub fn News.headline(self) -> Text {
  match self {
    :booking_canceled(_) => "Your booking is canceled"
    :booking_released(_) => "You've been released from a booking"
    :booking_shortened(_, _) => "Your booking is shorter"
    :booking_outgrown(_, _) | :booking_on_site(_) => "Your stretch needs claiming again"
    :booking_counts_again(_) => "Your booking counts again"
    :booking_not_counted(_) => "Your booking no longer counts"
    :booking_altered(_) => "A meeting in your booking has changed"
    :cover_lost(_) => "A stretch has lost its cover"
    :withdrawal(name, _, _) => "{name} has withdrawn"
    :meeting_added(name, _) => "{name} added a meeting"
    :meetings_added(name, _, dates) => "{name} added a meeting for {dates.size} weeks"
    :meeting_moved(name, _, _) => "{name} moved a meeting"
    :meeting_edited(name, _) => "{name} changed a meeting's details"
    :meeting_canceled(name, _) => "{name} canceled a meeting"
    :new_terms => "The terms have changed"
    :new_zone(zone, _) => "The calendar is now in {zone_label(zone)}"
  }
}

pub fn News.detail(self) -> Text {
  match self {
    :booking_canceled(was) | :booking_released(was) => "You're no longer booked for {was.text()}."
    :booking_shortened(was, remaining) =>
      "{was.text()} is now just {locale.list(remaining.map(hours))}."
    :booking_outgrown(was, stretch) =>
      "You agreed to {was.text()}. The stretch is now {hours(stretch)}."
    :booking_on_site(it) =>
      "You agreed to remote work for {it.text()}. That stretch now has a meeting on site."
    :booking_counts_again(it) => "{it.text()} counts as cover again, and needs no new claim."
    :booking_not_counted(it) =>
      "You're still booked for {it.text()}, but no longer count as its cover."
    :booking_altered(it) => "You're still booked for {it.text()}. Please check the details."
    :cover_lost(it) => "{it.text()} needs interpreters who span all of it."
    :withdrawal(name, was, none) => "{name} was booked for {was.text()}."
    :withdrawal(name, was, some(minute)) =>
      "{name} was booked for {was.text()}, and left at {clock(minute)}."
    :meeting_added(_, it) | :meeting_edited(_, it) => "It's on {it.text()}."
    :meetings_added(_, span, dates) => "It's at {hours(span)} on {weekly_days(dates)}."
    :meeting_moved(_, was, it) => "It was on {was.text()}, and is now on {it.text()}."
    :meeting_canceled(_, was) => "It was on {was.text()}."
    :new_terms => "They apply to the stretches that you've claimed. Please check your fees."
    :new_zone(_, _) => "Each meeting and booking keeps its time on the clock. Please check yours."
  }
}

// The day to look at, if it's about one.
pub fn News.date(self) -> Date? {
  match self {
    :booking_canceled(it) | :booking_released(it) | :booking_altered(it) | :cover_lost(it) =>
      it.date
    :booking_shortened(it, _) | :booking_outgrown(it, _) | :meeting_moved(_, _, it) => it.date
    :meeting_added(_, it) | :meeting_edited(_, it) | :meeting_canceled(_, it) => it.date
    :booking_on_site(it) | :withdrawal(_, it, _) => it.date
    :booking_counts_again(it) | :booking_not_counted(it) => it.date
    :meetings_added(_, _, dates) => dates.first()
    :new_zone(_, first) => first
    :new_terms => none
  }
}

fn Occasion.text(self) -> Text { day_and_hours(@date, @span) }
