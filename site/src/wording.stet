// Phrases that several parts of the page share.
import ./rules/forecast { Forecast }

// Beyond this many years, a forecast is too loose to be worth a number.
pub const far_off = 40

pub fn time_left(forecast: Forecast) -> Text {
  years = forecast.years_left.likely
  if forecast.status() == :lost { return "given up" }
  if years < 0 { return "may be too late" }
  if years == 0 { return "last chance" }
  if years >= far_off { "{far_off}+ years left" } else { "{years.with_noun("year", "years")} left" }
}
