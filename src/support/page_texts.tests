// What the page shows, where more than one file reads it.
import test_tabs { BrowserTab, css }

// The toasts, without their buttons.
pub fn toasts_on(tab: BrowserTab) -> List<Text> {
  tab.texts(css("[data-kind]")).map(text => text.replace(" ×", ""))
}

// Why a form was refused, unless that's shown at one of its fields.
pub fn refusals_on(tab: BrowserTab) -> List<Text> { tab.texts(css(".form-error")) }

fn stats_on(tab: BrowserTab) -> List<Text> { tab.texts(css(".stats dt + dd")) }

// A letter's status, first day, expiry date and lines left.
pub fn letter_facts_on(tab: BrowserTab) -> List<Text> { stats_on(tab) }

// ## An assembly's screen

// The verdict, and the sentence below it.
pub fn verdict_on(tab: BrowserTab) -> List<Text> {
  tab.texts(css(".verdict-line h2, .verdict-line p"))
}

// The proven share, the best possible share and the target.
pub fn figures_on(tab: BrowserTab) -> List<Text> { stats_on(tab) }

// The number and description of each part among the fewest statements.
pub fn statements_on(tab: BrowserTab) -> List<Text> { tab.texts(css(".steps .what b")) }

// Those again, each followed by what it adds and any "Can't pass without it".
pub fn steps_on(tab: BrowserTab) -> List<Text> {
  tab.texts(css(".steps .what b, .steps .gain, .steps .badge"))
}

// The whole of each row among the fewest suppliers.
pub fn suppliers_on(tab: BrowserTab) -> List<Text> { tab.texts(css(".supplier-steps > li")) }
