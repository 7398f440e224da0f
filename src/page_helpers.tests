// What the tests share for using the page, and reading it back.
import test_tabs { BrowserTab, css }
import server/scenarios { TestClient }

pub fn sign_in_by_form(tab: BrowserTab, name: Str, password: Str) {
  tab.type("Email", "{name}@example.com")
  tab.type("Password", password)
  tab.click("Sign in")
}

pub fn narrow_to(tab: BrowserTab, label: Str) {
  tab.type("Narrow to", label)
  tab.press("enter")
}

// Columns are numbered from 1.
pub fn column(tab: BrowserTab, number: Int) -> List<Text> {
  tab.texts(css("tbody tr > :nth-child({number})"))
}

// The start, went silent, changed minds, new voices and the end.
pub fn chart_figures(tab: BrowserTab) -> List<Text> { tab.texts(css(".waterfall .figure")) }

// Of the table by company, with its total.
pub fn table_rows(tab: BrowserTab) -> List<Text> { tab.texts(css(".by-company tbody tr")) }

// ## The question that the page asks before a change

// Gives its title, its text and its buttons' labels, or "" if nothing is being asked.
pub fn question(tab: BrowserTab) -> Text { tab.texts(css(".confirm")).join(" ") }

pub fn agree(tab: BrowserTab) { tab.click(css(".confirm button:last-child")) }

pub fn cancel(tab: BrowserTab) { tab.click(css(".confirm button", text: "Cancel")) }

// ## "Worth a call"

// Names are joined by spaces, and `whose` says whose call each is. `put_off_rows` is none if
// there's no "Put off", and empty while that's folded.
pub data ShownFollowUps {
  names: Text,
  noted: Text,
  whose: List<Text>,
  rows: List<Text>,
  put_off_names: Text,
  put_off_rows: List<Text>?,
}

pub fn follow_ups_shown_in(tab: BrowserTab) -> ShownFollowUps {
  ShownFollowUps {
    names: tab.texts(css(".follow-ups a")).join(" "),
    noted: tab.texts(css(".follow-ups li:has(.badge) a")).join(" "),
    whose: tab.texts(css(".whose")),
    rows: tab.texts(css(".follow-ups li")),
    put_off_names: tab.texts(css(".put-off a")).join(" "),
    put_off_rows: if tab.count(css(".put-off")) == 0 {
      none
    } else {
      tab.texts(css(".put-off li"))
    },
  }
}

// Reads them from a fresh tab.
pub fn follow_ups_shown_to(manager: TestClient) -> ShownFollowUps {
  tab = manager.open_tab("/")
  shown = follow_ups_shown_in(tab)
  tab.close()
  shown
}
