// Checks builders of small pages, in the notation of markup.tests.

import ../structure_guard { Refused, Report, Slot }
import ./markup

pub fn check_markup<E>(slots: [Slot], build: fn([Text]) -> Text fails Refused | E) -> Report {
  structure_guard.check(slots, markup.symbols, build, markup.tokenize, markup.decode)
}

pub fn link(title: Str, label: Str) -> Text { "<a title=\"{title}\">Go to {label}!</a>" }
