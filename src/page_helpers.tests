// What the tests share for using the page, and reading it back.
import test_tabs { BrowserTab, css }

pub fn sign_in_by_form(tab: BrowserTab, name: Str, password: Str) {
  tab.type("Email", "{name}@example.com")
  tab.type("Password", password)
  tab.click("Sign in")
}

pub fn narrow_to(tab: BrowserTab, label: Str) {
  tab.type("Narrow to", label)
  tab.press("enter")
}

// Columns are numbered from 1.
pub fn column(tab: BrowserTab, number: Int) -> List<Text> {
  tab.texts(css("tbody tr > :nth-child({number})"))
}

pub fn table_rows(tab: BrowserTab) -> List<Text> { tab.texts(css(".by-company tbody tr")) }
