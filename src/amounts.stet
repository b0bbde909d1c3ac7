// Credits as people write and read them.
import ./ledger { Rate, Units, max_credits, max_credits_per_hour, units_per_credit }

pub type Millionths = Decimal(6)
pub type Hundredths = Decimal(2)

pub type Credits = Millionths where 0 <= it <= max_credits
pub type CreditsPerHour = Hundredths where 0 <= it <= max_credits_per_hour

pub fn to_units(credits: Credits) -> Units {
  claim result * 1_000_000 == credits.units * units_per_credit

  credits.units * (units_per_credit / 1_000_000)
}

pub fn to_rate(credits: CreditsPerHour) -> Rate {
  // An hour of milliseconds earns exactly what was entered.
  claim result * 3_600_000 * 100 == credits.units * units_per_credit

  credits.units
}

// Rounds down to a hundredth of a credit.
pub fn credits_text(units: Int) -> Text {
  Hundredths.units(units / (units_per_credit / 100)).text()
}

pub fn rate_text(rate: Rate) -> Text { Hundredths.units(rate).text() }
