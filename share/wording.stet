// How dates, times and sums of money are written on every screen, and in mail.
import locale
import time { Date }
import ./spans { Minute, Span }
import ./terms { Currency, Money }
import ./wall_time { clock_at }

// A whole amount has no decimals, so that it fits in a narrow column.
pub fn money(amount: Money, currency: Currency) -> Text {
  locale.money(amount, currency.code(), decimals: if amount.units % 100 == 0 { 0 } else { 2 })
}

// What a meeting does to the cost.
pub fn cost_difference(amount: Money, currency: Currency) -> Text {
  if amount == 0 { return "No extra cost" }
  if amount < 0 { "Saves {money(-amount, currency)}" } else { "{money(amount, currency)} extra" }
}

// What a claim does to someone's pay, as a headline and the words that follow it.
pub fn pay_difference(amount: Money, currency: Currency) -> (Text, Text) {
  if amount < 0 {
    return ("Takes {money(-amount, currency)}", "off your pay that day")
  }

  ("Adds {money(amount, currency)}", "to your pay that day")
}

pub fn length(minutes: Int) -> Text {
  match (minutes / 60, minutes % 60) {
    (0, rest) => "{rest} min"
    (hours, 0) => "{hours} h"
    (hours, rest) => "{hours} h {rest} min"
  }
}

pub fn clock(minute: Minute) -> Text { locale.time(clock_at(minute)) }

// If both times end in AM or in PM, that's written once.
pub fn hours(span: Span) -> Text {
  (start, end) = (clock(span.start), clock(span.end))
  suffix = end[(end.bytes.find_last_where(byte => byte.is_digit()) else -1) + 1..]
  "{start.strip_suffix(suffix) else start}–{end}"
}

pub fn day_name(date: Date) -> Text {
  "{locale.date(date, :short_weekday)}, {locale.date(date, :month_and_day)}"
}

pub fn day_and_hours(date: Date, span: Span) -> Text { "{day_name(date)}, {hours(span)}" }

// These all have the same weekday, so that's written once.
pub fn weekly_days(dates: [Date]) -> Text {
  first = dates.first() else return ""
  locale.list([day_name(first)] + dates[1..].map(date => locale.date(date, :month_and_day)))
}

pub fn zone_label(zone: Text?) -> Text {
  (region, city) = (zone else "UTC").cut_last('/')
  if city is some(name) { "{name.replace("_", " ")} time" } else { region }
}
