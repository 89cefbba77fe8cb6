// Searches each list of containers. A and B arrived on 20 February, from a log that wrote B with a
// space and a hyphen.
import random
import test_tabs { BrowserTab, css }
import server/scenarios { wait }
import ../share/helpers { flat }
import ./drafts
import ./helpers/accounts { hire_sam }
import ./helpers/boxes { Gap, box_a, box_b, spelled }
import ./helpers/logs { import_rows, log_of }
import ./helpers/screens { table_rows }
import ./helpers/yards { empty_flat_yard }
import ./main { play }

table Screen | label: Str {
  check      | "Rows"
  moves      | "Moves"
  statement  | "Statement"
  draft      | "Containers"
  containers | "Containers"
}

data Listing { tab: BrowserTab, screen: Screen }

fn open(screen: Screen, a_in_log: Str = box_a) -> Listing {
  arrivals: List<Text> = ["{a_in_log},IN,2027-02-20,MER,20", "MSCU 663987-0,IN,2027-02-20,MER,40"]
  sam = hire_sam(empty_flat_yard())
  import_id = import_rows(sam, arrivals)
  tab = sam.open_tab(match screen {
    :check => "/imports"
    :moves => "/imports/{import_id}"
    :statement => "/statement?line=MER"
    :draft => "/drafts/{sam.send(Server.drafts.add(flat("2027-03-10", :switch, 1)))}"
    :containers => "/containers"
  })

  if screen is :check {
    tab.type("Paste a log", log_of(arrivals))
    tab.click("Check")
  }

  Listing { tab, screen }
}

// Gives "A", "B", "AB" or "".
fn Listing.finds(self, search: Str) -> Text {
  @tab.type(css("input[type=search]"), search)
  wait(1s)
  expect @tab.value(css("input[type=search]")) == search
  rows = table_rows(@tab, @screen.label).join("\n").upper_ascii().replace(" ", "").replace("-", "")
  "{if rows.contains(box_a) { "A" } else { "" }}{if rows.contains(box_b) { "B" } else { "" }}"
}

test "a number is found with or without its space and hyphen" with scenarios, test_tabs {
  set_time_limit(3m)
  play(() => {
    listing = open(each(Screen.all))
    for search in ["CSQU 305438-3", "csqu305438-3", box_a] { expect listing.finds(search) == "A" }
    expect listing.finds(box_b) == "B"
    if listing.screen is :moves | :containers { expect listing.finds("MER-0001") == "A" }
  })
}

// The spellings are drawn inside one scene, since opening a screen is slow.
test "each list finds a number by any spelling that the gate takes, however the log wrote it"
    with scenarios, test_tabs {
  set_time_limit(3m)
  screen = each(Screen.all)
  var dice = random.new(Int(screen))
  spellings = List.filled_by(
    13,
    i => spelled(
      if i % 2 == 0 { box_a.lower_ascii() } else { box_a },
      List.filled_by(11, _ => Gap.all[dice.below(Gap.all.size)]),
    ),
  )

  play(() => {
    listing = open(screen, a_in_log: spellings[0])
    for search in spellings + [box_a, "305438-3"] { expect listing.finds(search) == "A" }
    for search in ["CSQU 305438-4", "CSQU 663987-0"] { expect listing.finds(search) == "" }
  })
}

// The draft takes S$63 off each container, and B's number has a 63.
test "other words are searched for as they're written" with scenarios, test_tabs {
  set_time_limit(3m)
  (screen, search, expected) = each(
    (Screen.check, "2027-02-20 known", "AB"),
    (Screen.moves, "MER0001", ""),
    (Screen.statement, "-63", ""),
    (Screen.draft, "merlion -63", "AB"),
  )
  play(() => { expect open(screen).finds(search) == expected })
}
