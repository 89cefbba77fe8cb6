// An estimate's items, each of which is a run of days at one rate under one edition.
import fields
import time { Date }
import ./money { Sgd }
import ./price_book { DayCharge }

pub data Item { key first: Date, last: Date, days: Int, edition: Int, rate: Sgd, amount: Sgd }

pub Item is fields.Fields

// `charges` are consecutive days of one stay.
pub fn itemize(charges: [DayCharge]) -> List<Item> {
  claim result.sum(item => item.amount) == charges.sum(charge => charge.amount)
  claim result.sum(item => item.days) == charges.size
  claim every item in result { item.amount == item.rate * item.days }

  var items = List<Item>()
  for charge in charges {
    DayCharge { date, edition, amount, .. } = charge
    if items.last() is some(open) and open.edition == edition and open.rate == amount {
      longer = Item { ..open, last: date, days: open.days + 1, amount: open.amount + amount }
      items[items.size - 1] = longer
    } else {
      items.push(Item { first: date, last: date, days: 1, edition, rate: amount, amount })
    }
  }

  items
}
