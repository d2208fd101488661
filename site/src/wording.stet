// How figures and dates are written.
import locale
import time { Date }
import ../../share/content { Percent }
import ../../share/money { Amount, Currency }

// This is the date in UTC, as the server's is.
pub var today = time.date(Clock.now())

task follow_the_date {
  loop {
    await sleep(10m)
    @today = time.date(Clock.now())
  }
}

// Takes an Amount's units. A fraction of a cent is shown, so that the costs on a screen add up.
pub fn cost(units: Int, currency: Currency) -> Text {
  locale.money(Amount.units(units), currency.code, decimals: if units % 100 == 0 { 2 } else { 4 })
}

// As in "75%" or "62.5%".
pub fn target(percent: Percent) -> Text { "{locale.number(percent)}%" }

pub fn statements(count: Int) -> Text { count.with_noun("statement", "statements") }

pub fn days_until(day: Date) -> Text {
  days = time.days_between(@today, day)
  if days < 0 {
    "date has passed"
  } else if days == 0 {
    "today"
  } else {
    "in {days.with_noun("day", "days")}"
  }
}

// Each day is named once, earliest first.
pub fn dates(days: [Date]) -> Text {
  locale.list(
    Map
      .of(days.sorted_by(day => day.day_number()), day => (day.day_number(), locale.date(day)))
      .values()
  )
}
