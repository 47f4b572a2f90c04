// How the screens word things.
import locale
import ../../share/terms { Usd }
import ../../src/report { Report }

// Cents are only shown if there are some.
pub fn dollars(amount: Usd) -> Text {
  locale.money(amount, "USD", decimals: if amount.units % 100 == 0 { 0 } else { 2 })
}

// What this reader calls the private side of the pipe.
pub fn whose(report: Report) -> Text {
  if report.is_mine { "Yours" } else { "Homeowner's" }
}
