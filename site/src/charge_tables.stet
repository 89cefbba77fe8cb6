// A stay's charges, as items and as single days.
import time { Date }
import extra/data_table
import ../../share/dates { span, written }
import ../../share/itemized { itemize }
import ../../share/money { dollars }
import ../../share/price_book { DayCharge, total }
import ./edition_parts { EditionBadge }
import ./parts { fixed_column }
import ./schedule_cards { price_label }

pub view ItemTable(days: [DayCharge]) {
  live columns = [
    fixed_column("first", "Dates"),
    fixed_column("edition", "Edition"),
    fixed_column("days", "Days", numeric: true),
    fixed_column("rate", "Rate", numeric: true),
    fixed_column("amount", "Amount", numeric: true),
  ]
  live table = data_table.table(itemize(days), item => "{item.first}", @columns, is_paged: false)

  <data_table.Table table={@table} label="Items">
    view cell(item, field) {
      match field {
        "first" => "{span(item.first, item.last)}"
        "edition" => <EditionBadge number={item.edition}/>
        "days" => "{item.days}"
        "rate" => "{price_label(item.rate)}"
        else => "{dollars(item.amount)}"
      }
    }
  </data_table.Table>
}

pub view DayTable(days: List<DayCharge>, today: Date) {
  live columns = [
    fixed_column("date", "Date"),
    fixed_column("day", "Day"),
    fixed_column("edition", "Edition"),
    fixed_column("amount", "Charge", numeric: true),
    fixed_column("so_far", "Running total", numeric: true),
  ]
  live table = data_table.table(days, charge => "{charge.date}", @columns, is_paged: false)

  <data_table.Table table={@table} label="Days" cards={false}>
    view cell(charge, field) {
      match field {
        "date" => {
          <span class.muted={charge.date > today}>"{written(charge.date)} "</span>
          if charge.date == today { <span class="badge today">"Today"</span> }
        }
        "day" => "{charge.day}"
        "edition" => <EditionBadge number={charge.edition}/>
        "amount" => "{price_label(charge.amount)}"
        else => "{dollars(total(days.filter(it => it.day <= charge.day)))}"
      }
    }
  </data_table.Table>
}
