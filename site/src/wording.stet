// How lengths of time and sums of money are written on every screen.
import locale
import ../../share/terms { Currency, Money }

// A whole amount has no decimals, so that it fits in a narrow column.
pub fn money(amount: Money, currency: Currency) -> Text {
  locale.money(amount, currency.code(), decimals: if amount.units % 100 == 0 { 0 } else { 2 })
}

pub fn length(minutes: Int) -> Text {
  match (minutes / 60, minutes % 60) {
    (0, rest) => "{rest} min"
    (hours, 0) => "{hours} h"
    (hours, rest) => "{hours} h {rest} min"
  }
}
