// The terms on which interpreters work. Every length of time is in minutes.
import json { Json }

pub type Money = Decimal(2)
pub type Currency = usd | eur | gbp | cad | aud | nzd | chf | sek | nok | dkk | zar | inr | brl

pub fn Currency.code(self) -> Text { @name.upper_ascii() }

// A form shows the message that follows each `where`.
pub type HourlyRate = Money where 0 <= it <= 100_000, "Enter a rate from 0 to 100,000."
pub type MinimumPeriod = Int where 0 <= it <= 480, "Enter from 0 to 480 minutes."
pub type BillingStep = Int where 1 <= it <= 60, "Enter from 1 to 60 minutes."
pub type SoloLimit = Int where 1 <= it <= 480, "Enter from 1 to 480 minutes."
pub type SufficientBreak = Int where 1 <= it <= 240, "Enter from 1 to 240 minutes."

pub data Terms {
  hourly_rate: HourlyRate,  // for each interpreter
  minimum_period: MinimumPeriod,
  billing_step: BillingStep,
  solo_limit: SoloLimit,
  sufficient_break: SufficientBreak,
  shares_fees: Bool = false,  // Bookings in a row can be paid as one visit.
}

pub Terms is Json  // Everyone may see all of the terms.

// These apply until the owner has set her own.
pub const usual_terms = Terms {
  hourly_rate: 60,
  minimum_period: 120,
  billing_step: 15,
  solo_limit: 60,
  sufficient_break: 15,
}
