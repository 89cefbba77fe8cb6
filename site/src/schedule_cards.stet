// A schedule's prices, as a card for each kind of container.
import ../../share/money { Sgd, dollars }
import ../../share/tariff { Kind, Schedule, Tariff }

// With `previous`, each card also shows what those days cost before.
pub view ScheduleCards(schedule: Schedule, previous: Schedule? = none) {
  <div class="tariffs">
    for kind in Kind.all key kind {
      <TariffCard
        kind={kind}
        prices={schedule.tariff(kind)}
        earlier={previous.map(it => copy it.tariff(kind))}
      />
    }
  </div>
}

view TariffCard(kind: Kind, prices: Tariff, earlier: Tariff?) {
  live first_days =
    Set.of(changes_on(prices) + changes_on(earlier else prices)).into_list().sorted()

  <article class="card tariff" aria-label={kind.label}>
    <h3>{kind.label}</h3>
    <RateChart prices={prices} earlier={earlier} last_day={(@first_days.last() else 1) + 4}/>
    <ul>
      for i, day in @first_days key day {
        <li>
          <span>{days_label(day, @first_days.get(i + 1))}</span>
          if earlier is some(before) and before.price_on(day) != prices.price_on(day) {
            <del>{price_label(before.price_on(day))}</del>
          }
          <b>{price_label(prices.price_on(day))}</b>
        </li>
      }
    </ul>
  </article>
}

// The days on which a new price begins.
fn changes_on(prices: Tariff) -> List<Int> {
  [1, Int(prices.free_days) + 1] + prices.steps.map(step => Int(step.from_day))
}

fn days_label(first: Int, next: Int?) -> Text {
  last = (next else return "Day {first} on") - 1
  if last == first { "Day {first}" } else { "Days {first}–{last}" }
}

pub fn price_label(price: Sgd) -> Text {
  if price == 0 { "Free" } else { dollars(price) }
}

view RateChart(prices: Tariff, earlier: Tariff?, last_day: Int) {
  live top = max(prices.price_on(last_day), (earlier else prices).price_on(last_day))

  // The list below has the same figures, so a screen reader can skip this.
  <svg viewBox="0 -2 {last_day} 104" preserveAspectRatio="none" aria-hidden="true">
    line = staircase(prices, last_day, @top)
    <polygon class="area" points="0,100 {line} {last_day},100"/>
    if earlier is some(before) {
      <polyline class="earlier" points={staircase(before, last_day, @top)}/>
    }
    <polyline class="rates" points={line}/>
  </svg>
}

// The corners of the daily rate's line. A day is 1 wide, and `top` is 100 high.
fn staircase(prices: Tariff, last_day: Int, top: Sgd) -> Text {
  days = changes_on(prices)
  var corners = List<Text>()
  for i, day in days {
    y = 100 - prices.price_on(day).units * 100 / top.units
    corners.push("{day - 1},{y} {(days.get(i + 1) else (last_day + 1)) - 1},{y}")
  }

  corners.join(" ")
}
