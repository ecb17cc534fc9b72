// What someone does in a tab, and what's read back from it.
import test_tabs { BrowserTab, css, role }

pub fn click_all(tab: BrowserTab, labels: [Str]) {
  for label in labels { tab.click(label) }
}

pub fn sign_in_by_form(tab: BrowserTab, name: Str, password: Str) {
  tab.type("Email", "{name}@example.com")
  tab.type("Password", password)
  tab.click("Sign in")
}

pub fn asks_for_sign_in(tab: BrowserTab) -> Bool { tab.is_visible("Sign in") }

pub fn add_rule(tab: BrowserTab, asked: [Str], verdict: Str) {
  tab.click("Add a rule")
  number = tab.count(css(".rule-fields"))
  for words in asked {
    tab.type("Features of rule {number}", words)
    tab.click(role(:option, words))
  }

  tab.type("Verdict of rule {number}", verdict)
}

// Returns the heading and the rows of the open version's gaps.
pub fn gaps_shown(tab: BrowserTab) -> List<Text> {
  tab.texts(css(".gaps h3")) + tab.texts(css(".gaps tbody tr"))
}

// Returns each trainee's count of gaps in the results, and how many are wrongly accepted.
pub fn gap_counts(tab: BrowserTab) -> (List<Text>, List<Text>) {
  (tab.texts(css("tbody .gaps-cell")), tab.texts(css("tbody .accepted-cell")))
}

pub const run_again = "The manager has added loads. Run your checklist again."
