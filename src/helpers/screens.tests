// Reads back what a screen shows.
import test_tabs { BrowserTab, css }
import ../../share/tariff { Kind }

// Gives each row of a table, with a bar between its cells.
pub fn table_rows(tab: BrowserTab, label: Str) -> List<Text> {
  table: Text = "table[aria-label='{label}']"
  cells = tab.texts(css("{table} tbody td"))
  cells.chunks(tab.count(css("{table} thead th"))).map(row => row.join(" | "))
}

// Gives each headline figure as "label | value | note".
pub fn figures(tab: BrowserTab) -> List<Text> {
  tab.texts(css(".stats dt, .stats dd")).chunks(3).map(parts => parts.join(" | "))
}

pub fn rates_shown(tab: BrowserTab, kind: Kind) -> Text {
  tab.texts(css("[aria-label='{kind.label}'] li > *")).join(" ")
}
