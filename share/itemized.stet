// An estimate's items, each of which is a run of days at one rate under one edition.
import fields
import time { Date }
import ./money { Sgd }
import ./price_book { DayCharge }

pub data Item { key first: Date, last: Date, days: Int, edition: Int, rate: Sgd, amount: Sgd }

pub Item is fields.Fields

pub spec fn are_consecutive(charges: [DayCharge]) -> Bool {
  every i, charge in charges { time.days_between(charges[0].date, charge.date) == i }
}

// Whether the items run from the first of these days to the last, with no gap and no overlap.
pub spec fn has_each_day_once(items: [Item], charges: [DayCharge]) -> Bool {
  items.first()?.first == charges.first()?.date
    and items.last()?.last == charges.last()?.date
    and (every item in items {
      item.days == time.days_between(item.first, item.last) + 1 >= 1
    })
    and every i in 1..items.size { time.days_between(items[i - 1].last, items[i].first) == 1 }
}

// Whether every day from an item's first date to its last has that item's edition and rate.
pub spec fn is_true_to(item: Item, charges: [DayCharge]) -> Bool {
  every charge in charges {
    if item.first <= charge.date <= item.last {
      charge.edition == item.edition and charge.amount == item.rate
    }
  }
}

// `charges` are consecutive days of one stay.
pub fn itemize(charges: [DayCharge]) -> List<Item> {
  claim result.sum(item => item.amount) == charges.sum(charge => charge.amount)
  claim result.sum(item => item.days) == charges.size
  claim every item in result { item.amount == item.rate * item.days }
  claim if are_consecutive(charges) { has_each_day_once(result, charges) }
  claim if are_consecutive(charges) {
    every item in result { is_true_to(item, charges) }
  }

  // A run of days isn't split without cause.
  claim every i in 1..result.size {
    result[i - 1].edition != result[i].edition or result[i - 1].rate != result[i].rate
  }

  var items = List<Item>()
  for charge in charges {
    DayCharge { date, edition, amount, .. } = charge
    if items.last() is some(open) and open.edition == edition and open.rate == amount {
      longer = Item { ..open, last: date, days: open.days + 1, amount: open.amount + amount }
      items[items.size - 1] = longer
    } else {
      items.push(Item { first: date, last: date, days: 1, edition, rate: amount, amount })
    }
  }

  items
}
