// A bar for each day of a stay, in the color of the edition that prices it.
import time { Date }
import ../../share/dates { day_and_month }
import ../../share/money { Sgd, dollars }
import ../../share/price_book { DayCharge }
import ./edition_parts { hue }
import ./schedule_cards { price_label }

pub view ChargeChart(days: [DayCharge], today: Date) {
  live highest: Sgd = days.map(it => it.amount).max() else 0
  live label_every = max(1, days.size.ceil_div(16))
  live editions_ahead = editions_of(days.filter(it => it.date > today))

  <figure>
    <small class="scale">"{dollars(@highest)} a day"</small>
    <div class="bars" role="img" aria-label="The charge for each day, as listed below">
      for charge in days {
        <div
          class="day edition-{hue(charge.edition)}"
          class.ahead={charge.date > today}
          class.today={charge.date == today}
          data-tip="{day_and_month(charge.date)}: {price_label(charge.amount)}"
        >
          <div
            class="bar"
            style.height="{charge.amount.units * 100 / max(1, @highest.units)}%"
          ></div>
          if (charge.day - 1) % @label_every == 0 { <small>"{charge.day}"</small> }
        </div>
      }
    </div>
    <figcaption>
      "Day of stay"
      for number in editions_of(days) key number {
        <span><i class="swatch edition-{hue(number)}"></i>"Edition {number}"</span>
      }
      if not @editions_ahead.is_empty() {
        <span class="ahead">
          for number in @editions_ahead key number { <i class="swatch edition-{hue(number)}"></i> }
          "Still to come"
        </span>
      }
    </figcaption>
  </figure>
}

fn editions_of(days: [DayCharge]) -> List<Int> { Set.of(days.map(it => it.edition)).into_list() }
