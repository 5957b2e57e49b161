// What a tab shows.
import test_tabs { BrowserTab, css }

// The id of the race that it has open.
pub fn race_on(tab: BrowserTab) -> Text { Text(tab.address().strip_prefix("/races/") else never) }

// The square of a five by five grid that something is drawn on, going by where it's placed.
pub fn drawn_on(tab: BrowserTab, selector: Str) -> Text {
  style = tab.attribute(css(".spot:has({selector})"), "style") else ""
  column = [0, 1, 2, 3, 4].find_where(at => style.contains("left: {20 * at}%")) else return style
  row = [0, 1, 2, 3, 4].find_where(at => style.contains("top: {20 * at}%")) else return style
  "{"ABCDE"[column..column + 1]}{row + 1}"
}

// The cells of each row of the results: the runner, the place, the time, the steps and the tunnels.
fn result_cells(tab: BrowserTab) -> List<List<Text>> {
  tab.texts(css("tbody th, tbody td")).chunks(5).map(row => row.list())
}

// Each row of the results, such as "Bo, 2, 17 s, 5, 2".
pub fn results_on(tab: BrowserTab) -> List<Text> { result_cells(tab).map(row => row.join(", ")) }

pub fn names_in_results(tab: BrowserTab) -> List<Text> { result_cells(tab).map(row => copy row[0]) }

pub fn places_in_results(tab: BrowserTab) -> List<Text> {
  result_cells(tab).map(row => copy row[1])
}
