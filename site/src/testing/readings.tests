// Reads what the panel, the banner and a preview's label say.
import test_tabs { BrowserTab, css }

pub fn clock(tab: BrowserTab) -> Text { tab.texts(css(".clock"))[0] }

// On curbs, in trucks and at the dump.
pub fn bag_counts(tab: BrowserTab) -> List<Int> {
  texts = tab.texts(css(".bag-counts dd"))
  counts = texts.filter_map(text => text.replace(",", "").to_int())
  expect counts.map(count => count.with_commas()) == texts
  counts
}

pub fn verdict(tab: BrowserTab) -> Text { tab.texts(css(".verdict"))[0] }

// The doubling back, with what the last change did to it, and when the last truck is done.
pub fn forecast(tab: BrowserTab) -> List<Text> { tab.texts(css(".forecast dd")) }

pub fn doubling_back(tab: BrowserTab) -> Text { forecast(tab)[0] }

pub fn last_done(tab: BrowserTab) -> Text { forecast(tab)[1] }

// What the last change did to the doubling back, or "" if it did nothing.
pub fn difference(tab: BrowserTab) -> Text { tab.texts(css(".forecast .difference")).join("") }

// The parts of the table that can be read down its rows. Only some rows have a difference.
pub table Column    | selector: Str {
  every_cell        | "td"
  odd               | "td:nth-child(2)"
  repeats           | ".repeats"
  difference        | ".difference"
  done              | ".done"
  done_and_new_done | "td:nth-child(4)"
  haul              | ".haul"
  haul_and_minutes  | ".figures"
}

pub fn column(tab: BrowserTab, part: Column) -> List<Text> {
  tab.texts(css(".scores {part.selector}"))
}

// The whole of Done in a line, as in "12:34 12:16→11:44 …" while a preview shows.
pub fn done_column(tab: BrowserTab) -> Text { column(tab, :done_and_new_done).join(" ") }

// The first line of one of the table's rows, counting from 0: Truck, Odd, Repeats and Done.
pub fn row(tab: BrowserTab, number: Int) -> List<Text> { in_row(tab, number, "td")[..4] }

// The rest of that row: its bags and loads, and then the minutes of its five parts.
pub fn morning_in_row(tab: BrowserTab, number: Int) -> Text {
  "{in_row(tab, number, ".haul")[0]}: {in_row(tab, number, ".minutes").join(" ")}"
}

fn in_row(tab: BrowserTab, number: Int, selector: Str) -> List<Text> {
  tab.texts(css(".scores tbody tr:nth-child({number + 1}) {selector}"))
}

pub fn banner(tab: BrowserTab) -> List<Text> { tab.texts(css(".banner > *")) }

// There are none while no preview shows.
pub fn label_lines(tab: BrowserTab) -> List<Text> { tab.texts(css(".preview > *")) }
