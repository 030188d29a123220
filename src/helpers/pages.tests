// Using the page, and reading it back.
import test_tabs { BrowserTab, css }
import ../../share/plan { Sheet }
import ./accounts { lead, signed_in }

pub fn page_of(name: Str, number: Int) -> BrowserTab {
  signed_in(name).open_tab("/ballots/{number}")
}

// ## The bench

// Lena joins as a lead, and starts a draft.
pub fn new_bench() -> BrowserTab {
  tab = lead("lena").open_tab("/")
  tab.click("New ballot")
  tab
}

pub fn labels(tab: BrowserTab) -> List<Text> {
  List.filled_by(tab.count(css(".plate")), i => tab.value("Label of version {i + 1}"))
}

// ## An open ballot

pub fn switch_to(tab: BrowserTab, sheet: Str) { tab.click(css("[role=tab] b", text: sheet)) }

pub fn rank(tab: BrowserTab, order: [Int]) {
  for figure in order { tab.click(css("#figure-{figure} button")) }
}

pub fn slip(tab: BrowserTab) -> Text { tab.texts(css(".ranked .figure-number")).join(", ") }

pub fn progress(tab: BrowserTab) -> Text { tab.texts(css("#progress")).join("") }

// ## A result

// The verdict, the lead and the gap, and then each version's average place and any mark.
pub fn result_in(tab: BrowserTab, sheet: Sheet = :both) -> Text {
  at: Text = if sheet is :both { "#" } else { "#{sheet.name}-" }
  cells = tab.texts(css("{at}standings tbody td")).chunks(6).map(it => "{it[0]} {it[5]}")
  (tab.texts(css("{at}verdict h2, {at}verdict .amount b")) + cells).join(" | ")
}
