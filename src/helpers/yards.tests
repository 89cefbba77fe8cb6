// The terminals that scenes begin from, on 1 March 2027. Each has one edition, which started on 1
// January, and the lines MER and KES unless it says otherwise. Each returns the director.
import server/scenarios { TestClient }
import ../../share/helpers { flat, opening_edition }
import ../../share/price_book { Edition }
import ./accounts { signed_in }
import ./boxes { box_a, box_c, box_e }
import ./staff_work { add_line, draft_and_publish, record_stay }

const both_lines: List<Text> = ["MER", "KES"]

fn set_up(first: Edition, lines: [Text]) -> TestClient {
  director = signed_in("director")
  draft_and_publish(director, first)
  for code in lines { add_line(director, code) }
  director
}

// ## Rising rates

// A 20 ft container has 3 free days, and then pays 10 a day, 20 from day 7 and 40 from day 11. A
// 40 ft one pays twice that, and a reefer three times.
pub fn empty_rising_yard() -> TestClient { set_up(opening_edition(), both_lines) }

// The same, without any lines.
pub fn rising_book_only() -> TestClient { set_up(opening_edition(), []) }

// These stays have run up 190, 0, 100 and 60.
pub fn busy_rising_yard() -> TestClient {
  director = empty_rising_yard()
  _ = record_stay(director, "MER", box_a, :dry_20, "2027-02-18")
  _ = record_stay(director, "MER", box_e, :dry_40, "2027-02-28")
  _ = record_stay(director, "MER", box_c, :dry_40, "2027-01-28", "2027-02-03")
  _ = record_stay(director, "KES", box_c, :reefer, "2027-02-25")
  director
}

// ## A flat rate

// Every container has 5 free days, and then pays 10 a day.
pub fn empty_flat_yard(lines: List<Text> = both_lines) -> TestClient {
  set_up(flat("2027-01-01", :keep, 10), lines)
}

// A has been here since 20 February, as MER-0001, and has run up 50.
pub fn flat_yard_with_a(lines: List<Text> = both_lines) -> TestClient {
  director = empty_flat_yard(lines: lines)
  _ = record_stay(director, "MER", box_a, :dry_20, "2027-02-20")
  director
}
