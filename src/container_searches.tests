// Searches each list of containers. A and B arrived on 20 February, from a log that wrote B with a
// space and a hyphen.
import test_tabs { BrowserTab, css }
import server/scenarios { TestClient, wait }
import ../share/price_book { flat }
import ./containers { table_rows }
import ./drafts
import ./gate_log { box_a, box_b, log_of }
import ./imports { import_rows, open_the_empty_gate }
import ./main { play }

table Screen | label: Str {
  check      | "Rows"
  moves      | "Moves"
  statement  | "Statement"
  draft      | "Containers"
  containers | "Containers"
}

const arrivals: List<Text> = ["{box_a},IN,2027-02-20,MER,20", "MSCU 663987-0,IN,2027-02-20,MER,40"]

data Listing { tab: BrowserTab, screen: Screen }

fn open(screen: Screen) -> Listing {
  sam = open_the_empty_gate()
  import_id = import_rows(sam, arrivals)
  tab = sam.open_tab(match screen {
    :check => "/imports"
    :moves => "/imports/{import_id}"
    :statement => "/statement?line=MER"
    :draft => "/drafts/{sam.send(Server.drafts.add(flat("2027-03-10", :switch, 1)))}"
    :containers => "/containers"
  })

  if screen is :check {
    tab.type("Paste a log", log_of(arrivals))
    tab.click("Check")
  }

  Listing { tab, screen }
}

// Gives "A", "B", "AB" or "".
fn Listing.finds(self, search: Str) -> Text {
  @tab.type(css("input[type=search]"), search)
  wait(1s)
  expect @tab.value(css("input[type=search]")) == search
  rows = table_rows(@tab, @screen.label).join("\n")
  "{if rows.contains("CSQU") { "A" } else { "" }}{if rows.contains("MSCU") { "B" } else { "" }}"
}

test "a number is found with or without its space and hyphen" with scenarios, test_tabs {
  set_time_limit(3m)
  play(() => {
    listing = open(each(Screen.all))
    for search in ["CSQU 305438-3", "csqu305438-3", box_a] { expect listing.finds(search) == "A" }
    expect listing.finds(box_b) == "B"
    if listing.screen is :moves | :containers { expect listing.finds("MER-0001") == "A" }
  })
}
