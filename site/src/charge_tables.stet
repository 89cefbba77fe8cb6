// A stay's charges, as items and as single days.
import time { Date }
import extra/data_table { column }
import ../../share/dates { span, written }
import ../../share/itemized { itemize }
import ../../share/money { dollars }
import ../../share/price_book { DayCharge, total }
import ./edition_parts { EditionBadge }
import ./schedule_cards { price_label }

pub view ItemTable(days: [DayCharge]) {
  live columns = [
    column("first", "Dates", sortable: false, cell_class: "wrap"),
    column("edition", "Edition", width: 110, has_data: false),
    column("days", "Days", sortable: false, width: 90),
    column("rate", "Rate", sortable: false, width: 130),
    column("amount", "Amount", sortable: false, width: 140, cell_class: "card-top"),
  ]
  live table = data_table.table(itemize(days), item => "{item.first}", @columns, is_paged: false)

  <data_table.Table table={@table} label="Items">
    view cell(item, field) {
      match field {
        "first" => "{span(item.first, item.last)}"
        "edition" => <EditionBadge number={item.edition}/>
        "days" => "{item.days}"
        "rate" => "{price_label(item.rate)}"
        else => "{dollars(item.amount)}"
      }
    }
  </data_table.Table>
}

pub view DayTable(days: List<DayCharge>, today: Date) {
  live columns = [
    column("date", "Date", sortable: false, cell_class: "wrap"),
    column("day", "Day", width: 70, cell_class: "wide-only", has_data: false),
    column("edition", "Edition", width: 110, cell_class: "card-top", has_data: false),
    column("amount", "Charge", sortable: false, width: 120, cell_class: "card-top"),
    column("so_far", "Running total", numeric: true, cell_class: "wide-only", has_data: false),
  ]
  live table = data_table.table(days, charge => "{charge.date}", @columns, is_paged: false)

  <data_table.Table table={@table} label="Days">
    view cell(charge, field) {
      match field {
        "date" => {
          <span class.muted={charge.date > today}>"{written(charge.date)} "</span>
          if charge.date == today { <span class="badge today">"Today"</span> }
        }
        "day" => "{charge.day}"
        "edition" => <EditionBadge number={charge.edition}/>
        "amount" => "{price_label(charge.amount)}"
        else => "{dollars(total(days.filter(it => it.day <= charge.day)))}"
      }
    }
  </data_table.Table>
}
