import ./helpers { edition, on, opening_edition }
import ./price_book { PriceBook }

fn described(item: Item) -> Text {
  "{item.first} to {item.last}, edition {item.edition}: {item.days} × {item.rate} = {item.amount}"
}

test "a switch begins a new item, even if the days are still free or the rate is the same" {
  book = PriceBook {
    editions: [
      opening_edition(),
      edition("Two", "2027-03-02", :switch, 3, 10),
      edition("Three", "2027-03-05", :switch, 3, 10),
    ],
  }

  expect itemize(book.charges(:dry_20, on("2027-02-28"), on("2027-03-07"))).map(described) == [
    "2027-02-28 to 2027-03-01, edition 1: 2 × 0.00 = 0.00",
    "2027-03-02 to 2027-03-02, edition 2: 1 × 0.00 = 0.00",
    "2027-03-03 to 2027-03-04, edition 2: 2 × 10.00 = 20.00",
    "2027-03-05 to 2027-03-05, edition 3: 1 × 10.00 = 10.00",
    "2027-03-06 to 2027-03-07, edition 3: 2 × 20.00 = 40.00",
  ]
}

expect itemize([]).is_empty()
