// A draft, as staff review it and a director decides on it.
import calls
import icons { Icon }
import router
import widgets/dialog
import ../../share/dates { written, written_time }
import ../../src/drafts { ShownDraft }
import ../../src/editions
import ./edition_parts { transition_sentence }
import ./layout { Shell }
import ./schedule_cards { ScheduleCards }

view DraftScreen(id: Text) at "/drafts/{id}" in Shell {
  live draft = await Server.drafts.one(id)
  live book = await Server.editions.book()
  live edition = @draft.edition

  <title>{@edition.title}</title>
  <header>
    <hgroup>
      <h1>"{@edition.title} " <span class="badge warning">"Draft"</span></h1>
      <p>
        "Hidden from shipping lines. Edited by {@draft.edited_by} on {written_time(@draft.edited_at)}."
      </p>
    </hgroup>
    <DeleteButton draft={@draft}/>
    <a class="button" href="/drafts/{id}/edit"><Icon name={icons.pencil}/>"Edit"</a>
  </header>
  <p class="alert">
    <span><b>"Starts on {written(@edition.starts)}. "</b>{transition_sentence(@edition)}</span>
  </p>
  <section>
    <hgroup>
      <h2>"Daily rates"</h2>
      if not @book.editions.is_empty() {
        <p>"Dashed lines and struck-out prices are those of edition {@book.editions.size}."</p>
      }
    </hgroup>
    <ScheduleCards schedule={@edition.schedule} previous={@book.editions.last()?.schedule}/>
  </section>
}

view DeleteButton(draft: ShownDraft) {
  live decision = calls.deciding_on(draft.edition)

  <button
    class="ghost"
    on.click={
      question = "Delete “{draft.edition.title}”?"
      if await dialog.confirm(question, accept: "Delete draft", is_destructive: true) {
        await Server.drafts.delete(draft.id, @decision.seen)
        router.replace("/editions")
      }
    }
  >
    "Delete"
  </button>
}
