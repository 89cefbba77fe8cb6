// The first screen: what the yard costs today, and what's about to change.
import icons { Icon }
import time { Date }
import extra/data_table
import ../../share/dates { day_and_month, month_name, written }
import ../../share/money { dollars }
import ../../src/account
import ../../src/drafts
import ../../src/editions
import ../../src/overview { LineTotals, Overview }
import ./edition_parts { transition_sentence }
import ./first_steps { FirstSteps }
import ./layout { Shell }
import ./parts { ContainerLink, Stat }
import ./schedule_cards { price_label }

view OverviewScreen() at "/" in Shell {
  live yard = await Server.overview.get()
  live book = await Server.editions.book()
  live me = await Server.account.me()

  <title>"Overview"</title>
  <hgroup>
    <h1>
      if @me.is_staff { "The yard today" } else { "{@me.company}" }
    </h1>
    <p>"{written(@yard.today)} in Singapore. Charges are estimates, before GST."</p>
  </hgroup>
  for i, edition in @book.editions key i {
    if edition.starts <= @yard.today { continue }
    <p class="alert warning">
      <Icon name={icons.calendar_clock}/>
      <span>
        <b>"Edition {i + 1} starts on {written(edition.starts)}. "</b>
        "{transition_sentence(i + 1, edition)} "
        <a href="/editions?number={i + 1}">"See its rates"</a>
      </span>
    </p>
  }

  if @me.is_staff { <WaitingDrafts/> }

  (has_edition, has_line) = (not @book.editions.is_empty(), not @yard.lines.is_empty())

  if @me.is_staff and not (has_edition and has_line) {
    <FirstSteps has_edition={has_edition} has_line={has_line} is_director={@me.is_director}/>
  } else {
    <Figures lines={@yard.lines} today={@yard.today}/>
    if @me.is_staff { <ByLine lines={@yard.lines}/> }
    <div class="columns"><Rises yard={@yard}/><Costliest yard={@yard}/></div>
  }
}

view WaitingDrafts() {
  live waiting = Server.drafts.list()

  for draft in @waiting else [] {
    <p class="alert">
      <Icon name={icons.file_pen_line}/>
      <span>
        "The draft “{draft.edition.title}” would start on {written(draft.edition.starts)}. "
        <a href="/drafts/{draft.id}">"See its effect"</a>
      </span>
    </p>
  }
}

view Figures(lines: [LineTotals], today: Date) {
  <dl class="stats">
    <Stat
      label="In the yard"
      value={lines.sum(it => it.in_yard).with_commas()}
      note="{lines.sum(it => it.still_free).with_commas()} still in free days"
    />
    <Stat
      label="Their charges today"
      value={dollars(lines.sum(it => it.today))}
      note="For one day"
    />
    <Stat
      label="Their charges so far"
      value={dollars(lines.sum(it => it.so_far))}
      note="Since each arrived"
    />
    <Stat
      label={month_name(today.year_month())}
      value={dollars(lines.sum(it => it.this_month))}
      note="Including those that have left"
    />
  </dl>
}

view ByLine(lines: List<LineTotals>) {
  live columns = [
    data_table.column("name", "Shipping line", width: 240, cell_class: "wrap"),
    data_table.column("in_yard", "In the yard"),
    data_table.column("today", "Today"),
    data_table.column("so_far", "So far"),
    data_table.column("this_month", "This month"),
  ]
  live table =
    data_table.table(lines, line => line.code, @columns, default_sort: "-so_far", is_paged: false)

  <data_table.Table table={@table} label="Lines" empty="There are no shipping lines yet.">
    view cell(line, field) {
      match field {
        "name" => <a href="/containers?filter=line:{line.code}">{line.name}</a>
        "in_yard" => "{line.in_yard.with_commas()}"
        "today" => "{dollars(line.today)}"
        "so_far" => "{dollars(line.so_far)}"
        else => <a href="/statement?line={line.code}">{dollars(line.this_month)}</a>
      }
    }
  </data_table.Table>
}

view Rises(yard: Overview) {
  <section class="rises">
    <h2>"Going up in the next three days"</h2>
    if yard.rises.is_empty() { <p class="empty">"No container's rate is about to rise."</p> }
    <ul class="list">
      for rise in yard.rises key rise.container.reference {
        when = if time.days_between(yard.today, rise.next.date) == 1 {
          "tomorrow"
        } else {
          day_and_month(rise.next.date)
        }
        <li>
          <ContainerLink
            number={rise.container.number}
            reference={rise.container.reference}
            note="From {when}"
          />
          <span class="number">
            "{price_label(rise.container.rate)} → " <b>{dollars(rise.next.amount)}</b>
          </span>
        </li>
      }
    </ul>
    if yard.rise_count > yard.rises.size {
      <p class="muted">"And {yard.rise_count - yard.rises.size} more."</p>
    }
  </section>
}

view Costliest(yard: Overview) {
  <section class="costliest">
    <h2>"Highest charges so far"</h2>
    if yard.costliest.is_empty() {
      <p class="empty">"Nothing in the yard has been charged yet."</p>
    }
    <ul class="list">
      for container in yard.costliest {
        <li>
          <ContainerLink
            number={container.number}
            reference={container.reference}
            note="{container.details.kind.label} · Day {container.day}"
          />
          <b class="number">{dollars(container.charged)}</b>
        </li>
      }
    </ul>
  </section>
}
