// What people do on the page.
import test_tabs { BrowserTab }

pub fn fill_in_statement(tab: BrowserTab, country: Str, expires: Str) {
  tab.type("Country of origin", country)
  tab.type("Expiry date", expires)
  tab.click("Put on file")
}
