// Each of these sends what the person saw, and the server refuses if that has changed.
import calls
import router
import widgets/dialog
import widgets/toasts
import ../../share/dates { written }
import ../../share/price_book { Edition }
import ../../src/drafts
import ../../src/editions { Publication }
import ../../src/impact { Proposal }
import ./edition_parts { transition_sentence }

pub view PublishButton(draft_id: Text, proposal: Proposal) {
  live edition = proposal.edition
  live decision =
    calls.deciding_on(Publication { book_hash: proposal.book_hash, edition: @edition })
  live next_number = proposal.book.editions.size + 1

  <button
    class="primary"
    on.click={
      question = "Publish edition {@next_number}, starting {written(@edition.starts)}?"
      detail = "{transition_sentence(@next_number, @edition)} Shipping lines will see it at once. Once it has started and any stay has been recorded, it can't be changed or withdrawn."
      if await dialog.confirm(question, detail, accept: "Publish edition") {
        number = await Server.editions.publish(draft_id, @decision.seen)
        toasts.show("Edition {number} is published.", kind: :success)
        router.replace("/editions?number={number}")
      }
    }
  >
    "Publish"
  </button>
}

pub view WithdrawButton(edition: Edition) {
  live decision = calls.deciding_on(edition)

  <button
    on.click={
      detail = "It becomes a draft again, and comes out of every estimate."
      if await dialog.confirm(
        "Withdraw “{edition.title}”?",
        detail,
        accept: "Withdraw edition",
        is_destructive: true,
      ) {
        id = await Server.editions.withdraw(@decision.seen)
        router.push("/drafts/{id}")
      }
    }
  >
    "Withdraw"
  </button>
}

pub view DeleteButton(draft_id: Text, edition: Edition) {
  live decision = calls.deciding_on(edition)

  <button
    class="ghost"
    on.click={
      if await dialog.confirm(
        "Delete “{edition.title}”?",
        accept: "Delete draft",
        is_destructive: true,
      ) {
        await Server.drafts.delete(draft_id, @decision.seen)
        router.replace("/editions")
      }
    }
  >
    "Delete"
  </button>
}
