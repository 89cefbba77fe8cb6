import ./helpers { edition, flat, on, opening_edition }
import ./tariff { Step }

// Gives "edition:amount" for each day of a 20 ft container's stay, up to March 8.
fn priced(later: [Edition], arrived: Str = "2027-03-01") -> Text {
  var book = PriceBook { editions: [opening_edition()] }
  book.editions.extend(later)
  book.charges(:dry_20, on(arrived), on("2027-03-08"))
    .map(it => "{it.edition}:{it.amount}")
    .join(" ")
    .replace(".00", "")
}

test "a stay has its free days, and then pays rising rates" {
  expect priced([]) == "1:0 1:0 1:0 1:10 1:10 1:10 1:20 1:20"
}

test "each kind of container has its own rates" {
  book = PriceBook { editions: [opening_edition()] }
  amounts = Kind.all.map(kind => book.charge_on(kind, on("2027-03-01"), on("2027-03-04")).amount)
  expect amounts == [10, 20, 30, 50]
}

test "a stay that keeps its terms ignores the new edition, but one that arrives that day doesn't" {
  next = edition("Next", "2027-03-05", :keep, 1, 15.25)
  expect priced([next]) == priced([])
  expect priced([next], arrived: "2027-03-05") == "2:0 2:15.25 2:15.25 2:15.25"
}

test "a stay that switches goes on counting its days" {
  next = edition("Next", "2027-03-06", :switch, 3, 15)
  expect priced([next]) == "1:0 1:0 1:0 1:10 1:10 2:15 2:30 2:30"
}

test "a plain switch neither adds free days nor takes any away" {
  next = edition("Next", "2027-03-03", :switch, each(0, 5), 15)
  expect priced([next]) == "1:0 1:0 2:0 2:15 2:15 2:15 2:30 2:30"
}

test "a later switch reaches a stay that had kept its terms" {
  later = [
    edition("Two", "2027-03-03", :keep, 3, 15),
    edition("Three", "2027-03-06", :switch, 3, 7),
  ]
  expect priced(later) == "1:0 1:0 1:0 1:10 1:10 3:7 3:14 3:14"
}

test "a stay that has switched keeps the terms that it switched to" {
  later = [
    edition("Two", "2027-03-03", :switch, 3, 15),
    edition("Three", "2027-03-06", :keep, 3, 7),
  ]
  expect priced(later) == "1:0 1:0 2:0 2:15 2:15 2:15 2:30 2:30"
}

test "a switch prices a stay until the next switch, whatever is kept in between" {
  later = [
    edition("Two", "2027-03-04", :switch, 3, 15),
    edition("Three", "2027-03-05", :keep, 1, 50),
    edition("Four", "2027-03-07", :switch, 3, 7),
    edition("Five", "2027-03-08", :keep, 0, 90),
  ]
  expect priced(later) == "1:0 1:0 1:0 2:15 2:15 2:15 4:14 4:14"
  expect priced(later, arrived: "2027-03-05") == "3:0 3:50 4:7 4:7"
  expect priced(later, arrived: "2027-03-08") == "5:90"
}

test "a switch can pass on extra free days, which are counted from the arrival" {
  next = edition("Next", "2027-03-03", :switch_with_free_days, 5, 15)
  expect priced([next]) == "1:0 1:0 2:0 2:0 2:0 2:15 2:30 2:30"
}

test "a switch that has no extra free days to pass on takes none away" {
  next = edition("Next", "2027-03-03", :switch_with_free_days, each(0, 2, 3), 15)
  expect priced([next]) == "1:0 1:0 2:0 2:15 2:15 2:15 2:30 2:30"
}

test "extra free days follow on from a stay's last free day, but never from a paid one" {
  next = edition("Next", "2027-03-04", :switch_with_free_days, 5, 15)
  expect priced([next]) == "1:0 1:0 1:0 2:0 2:0 2:15 2:30 2:30"
  expect priced([next], arrived: "2027-02-28") == "1:0 1:0 1:0 1:10 2:15 2:15 2:30 2:30 2:30"
}

test "extra free days can carry a stay to a second switch's, but a plain switch's can't" {
  two = edition("Two", "2027-03-03", :switch_with_free_days, 4, 15)
  three = edition("Three", "2027-03-05", :switch_with_free_days, 5, 7)
  expect priced([two, three]) == "1:0 1:0 2:0 2:0 3:0 3:7 3:14 3:14"
  expect priced([Edition { ..two, transition: :switch }, three])
    == "1:0 1:0 2:0 2:15 3:7 3:7 3:14 3:14"
}

test "a stay gets no free days from a switch that an edition replaced before it arrived" {
  later = [
    edition("Two", "2027-03-02", :switch_with_free_days, 5, 15),
    edition("Three", "2027-03-04", :keep, 1, 7),
  ]
  expect priced(later, arrived: "2027-03-04") == "3:0 3:7 3:7 3:7 3:7"
}

fn first_change_by(next: Edition, arrived: Str) -> Date? {
  book = PriceBook { editions: [opening_edition()] }
  drafted = book.followed_by(next)
  book.first_change(drafted, :dry_20, on(arrived))
}

test "a switch first changes a stay once its own free days are over" {
  next = edition("Next", "2027-03-02", :switch, each(0, 3, 5), 15)
  expect first_change_by(next, "2027-03-01") == on("2027-03-04")
}

test "rates that differ only on days that a stay has passed never change it" {
  next = flat("2027-03-11", :switch, 40)
  expect first_change_by(next, "2027-03-01") is none
  expect first_change_by(next, "2027-03-02") == on("2027-03-11")
}

test "a rise that a switch leaves out is a change" {
  next = flat("2027-03-02", :switch, 10, steps: [Step { from_day: 7, rate: 20 }])
  expect first_change_by(next, "2027-03-01") == on("2027-03-11")
}

test "free days that aren't passed on only change a stay that arrives under them" {
  next = edition("Next", "2027-03-02", each(:keep, :switch), 1, 10)
  expect first_change_by(next, "2027-03-01") is none
  expect first_change_by(next, "2027-03-02") == on("2027-03-03")
}

test "extra free days first change a stay on the first of them, even if the rates are the same" {
  next = edition("Next", "2027-03-04", :switch_with_free_days, 5, 10)
  expect first_change_by(next, "2027-03-01") == on("2027-03-04")
  expect first_change_by(next, "2027-03-03") == on("2027-03-06")
  expect first_change_by(next, "2027-02-28") is none
}
