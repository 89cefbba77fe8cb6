// The published editions. Staff also see the drafts, and who decided what.
import icons { Icon }
import widgets/tabs
import ../../share/dates { written, written_time }
import ../../share/price_book { Edition, PriceBook }
import ../../src/account
import ../../src/drafts
import ../../src/editions
import ../../src/gate
import ./decision_buttons { WithdrawButton }
import ./edition_parts { transition_sentence }
import ./layout { Shell }
import ./parts { History }
import ./schedule_cards { ScheduleCards }

view PriceBookScreen(edit number: Int? = none) at "/editions" in Shell {
  live book = await Server.editions.book()
  live today = await Server.editions.today()
  live me = await Server.account.me()
  live numbers = List.filled_by(@book.editions.size, i => @book.editions.size - i)
  live current = @book.count_started(@today)
  live selected = @numbers.first_where(it => it == @number) else max(1, @current)

  <title>"Price book"</title>
  <header>
    <hgroup>
      <h1>"Price book"</h1>
      <p>
        "Daily storage rates, before GST. The day of arrival is day 1, and the day of departure counts."
      </p>
    </hgroup>
    if @me.is_staff {
      <a class="button primary" href="/new-draft"><Icon name={icons.plus}/>"Draft an edition"</a>
    }
  </header>
  if @numbers.is_empty() {
    <p class="empty">"No edition has been published yet."</p>
  } else {
    <tabs.Tabs
      id="editions"
      aria-label="Editions"
      items={@numbers}
      selected={@selected}
      on.select={@number = value}
    >
      view label(item) {
        "Edition {item}"
        if item > @current { <span class="badge warning">"Upcoming"</span> }
        if item == @current { <span class="badge success">"Current"</span> }
      }
    </tabs.Tabs>
    <tabs.Panel id="editions" class="stack">
      <EditionTerms
        book={@book}
        number={@selected}
        has_started={@selected <= @current}
        is_director={@me.is_director}
      />
    </tabs.Panel>
  }
  if @me.is_staff { <BackOffice/> }
}

view EditionTerms(book: PriceBook, number: Int, has_started: Bool, is_director: Bool) {
  edition = book.editions.get(number - 1) else return
  until = if book.editions.get(number) is some(next) {
    " to {written(dates.shifted(next.starts, -1))}"
  } else {
    ""
  }

  <div class="row">
    <hgroup>
      <h2>{edition.title}</h2>
      <p>
        "For arrivals from {written(edition.starts)}{until}. "
        {transition_sentence(number, edition)}
      </p>
    </hgroup>
    if is_director and number == book.editions.size {
      <Withdrawal edition={edition} has_started={has_started}/>
    }
  </div>
  <ScheduleCards schedule={edition.schedule}/>
}

view Withdrawal(edition: Edition, has_started: Bool) {
  live has_had_a_stay = Server.gate.has_had_a_stay()

  if not has_started or @has_had_a_stay == false {
    <div class="end"><WithdrawButton edition={edition}/></div>
  }
}

view BackOffice() {
  live unpublished = Server.drafts.list()
  live decisions = Server.editions.decisions()

  <div class="columns">
    <section class="drafts">
      <h2>"Drafts"</h2>
      if @unpublished?.is_empty() == true {
        <p class="empty">"There are no drafts. Shipping lines never see one."</p>
      }
      <ul class="list">
        for draft in @unpublished else [] {
          <li>
            <div>
              <a href="/drafts/{draft.id}">{draft.edition.title}</a>
              <small>"Edited by {draft.edited_by} · {written_time(draft.edited_at)}"</small>
            </div>
            <span class="badge">"Starts {written(draft.edition.starts)}"</span>
          </li>
        }
      </ul>
    </section>
    if @decisions is some(entries) and not entries.is_empty() {
      <section><h2>"Decisions"</h2><History entries={entries}/></section>
    }
  </div>
}
