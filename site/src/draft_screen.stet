// A draft, as staff review it and a director decides on it.
import icons { Icon }
import ../../share/dates { written, written_time }
import ../../src/account
import ../../src/drafts
import ../../src/editions
import ../../src/impact { Horizon }
import ./container_effects { ContainerEffects }
import ./decision_buttons { DeleteButton, PublishButton }
import ./edition_parts { transition_sentence }
import ./impact_views { ImpactFigures, LineEffects }
import ./layout { Shell }
import ./schedule_cards { ScheduleCards }

view DraftScreen(id: Text, edit days: Horizon = 7) at "/drafts/{id}" in Shell {
  live draft = await Server.drafts.one(id)
  live preview = await Server.impact.preview(id, @days)
  live published = await Server.editions.book()
  live me = await Server.account.me()

  // Each query is answered at its own moment, so all that's decided on comes from the preview.
  live book = if @preview is :ready(proposal, _) { proposal.book } else { @published }
  live edition = if @preview is :ready(proposal, _) { proposal.edition } else { @draft.edition }
  live newest = @book.editions.size

  <title>{@edition.title}</title>
  <header>
    <hgroup>
      <h1>"{@edition.title} " <span class="badge warning">"Draft"</span></h1>
      <p>
        "Edited by {@draft.edited_by} on {written_time(@draft.edited_at)}. Lines can't see it until a director publishes it."
      </p>
    </hgroup>
    <DeleteButton draft_id={id} edition={@edition}/>
    <a class="button" href="/drafts/{id}/edit"><Icon name={icons.pencil}/>"Edit"</a>
    if @me.is_director and @preview is :ready(proposal, _) {
      <PublishButton draft_id={id} proposal={proposal}/>
    }
  </header>
  <p class="alert">
    <Icon name={icons.calendar_clock}/>
    <span>
      <b>"Starts on {written(@edition.starts)}. "</b>{transition_sentence(@newest + 1, @edition)}
    </span>
  </p>
  match @preview {
    :blocked(reason) => <p class="alert warning">
      <Icon name={icons.triangle_alert}/>"This draft can't be previewed or published. {reason}"
    </p>
    :ready(proposal, _) => if @newest > 0 {
      <ImpactFigures proposal={proposal}/>
      <LineEffects proposal={proposal} days={edit @days}/>
    }
  }
  <section>
    <hgroup>
      <h2>"Daily rates"</h2>
      if @newest > 0 {
        <p>"Dashed lines and struck-out prices are those of edition {@newest}."</p>
      }
    </hgroup>
    <ScheduleCards schedule={@edition.schedule} previous={@book.editions.last()?.schedule}/>
  </section>
  if @newest > 0 and @preview is :ready(proposal, containers) {
    <ContainerEffects draft_id={id} days={proposal.days} containers={containers}/>
  }
}
