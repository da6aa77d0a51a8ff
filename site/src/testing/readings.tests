// Reads what the panel and the banner say.
import test_tabs { BrowserTab, css }

pub fn clock(tab: BrowserTab) -> Text { tab.texts(css(".clock"))[0] }

pub fn bag_counts(tab: BrowserTab) -> List<Int> {
  tab.texts(css(".bag-counts dd")).filter_map(text => text.replace(",", "").to_int())
}

// A truck's bags and loads, and then the minutes of its five parts, from a row of the table.
pub fn morning_in_row(tab: BrowserTab, row: Int) -> Text {
  cell = ".scores tbody tr:nth-child({row + 1})"
  "{tab.texts(css("{cell} .haul"))[0]}: {tab.texts(css("{cell} .minutes")).join(" ")}"
}

pub fn banner(tab: BrowserTab) -> List<Text> { tab.texts(css(".banner > *")) }
