// Phrases that several parts of the page share.
import ./rules/aging { ArcticBox }
import ./rules/forecast { Forecast, Status }
import ./rules/game { Census }
import ./rules/ledger { Mishap }

// Beyond this many years, a forecast is too loose to be worth a number.
pub const far_off = 40

pub fn time_left(forecast: Forecast) -> Text {
  years = forecast.years_left.likely
  if forecast.status() == :lost { return "given up" }
  if years < 0 { return "may be too late" }
  if years == 0 { return "last chance" }
  if years >= far_off { "{far_off}+ years left" } else { "{years.with_noun("year", "years")} left" }
}

pub fn years_range(forecast: Forecast) -> Text {
  (low, high) = (forecast.years_left.low, forecast.years_left.high)
  if forecast.line >= 1.0 { return "too few seeds to regrow" }
  if high < 0 { return "almost surely past recovery" }
  if high == 0 { return "this year at most" }
  if low >= far_off { return "safe for decades" }
  if high >= far_off {
    return if low > 0 { "could be as few as {low}" } else { "could be none at all" }
  }

  if low == high { "with little doubt" } else { "could be {max(low, 0)} to {high}" }
}

pub fn box_text(box: ArcticBox) -> Text { "{box.seeds} seeds, sent in {box.sent}" }

pub fn census_text(counted: Census) -> Text {
  Status.all.map(status => "{counted.count(status)} {status.name}").join(", ")
}

pub table mishap_text(mishap: Mishap) -> Str {
  :hail    => "Flattened by hail"
  :blight  => "Taken by blight"
  :drought => "Withered by drought"
  :voles   => "Eaten by voles"
}

pub fn capitalized(phrase: Str) -> Text { "{phrase[..1].upper_ascii()}{phrase[1..]}" }
