// Writing a new draft, and changing one.
import editing { Draft }
import icons { Icon }
import router
import ../../share/price_book { Edition }
import ../../share/tariff { Kind, Tariff }
import ../../src/drafts
import ../../src/editions
import ./layout { Field, Shell }
import ./parts { FormButtons }

view NewDraft() at "/new-draft" in Shell {
  live suggestion = await Server.drafts.suggestion()
  var draft = Draft<Edition>.blank().preset((edit new) => {
    new.transition.set(:keep)
    if @suggestion is some(suggestion) {
      new.starts.set(suggestion.starts)
      new.schedule.set(suggestion.schedule)
    }
  })

  <title>"New draft"</title>
  <hgroup>
    <h1>"New draft"</h1>
    <p>
      "Save it to see its effect on each customer. Nothing changes until a director publishes it."
    </p>
  </hgroup>
  <form
    edits={edit @draft}
    key={1}
    on.submit={
      id = await Server.drafts.add(form)
      router.push("/drafts/{id}")
    }
  >
    <EditionFields edition={edit @draft} is_first={@suggestion is none}/>
    <FormButtons submit="Save draft" on.cancel={router.push("/editions")}/>
  </form>
}

view EditDraft(id: Text) at "/drafts/{id}/edit" in Shell {
  live saved = await Server.drafts.one(id)
  live book = await Server.editions.book()
  var draft = Draft.of(@saved.edition)

  <title>"Edit draft"</title>
  <h1>"Edit draft"</h1>
  <form
    edits={edit @draft}
    key={id}
    on.submit={
      await Server.drafts.change(id, form)
      router.push("/drafts/{id}")
    }
  >
    <EditionFields edition={edit @draft} is_first={@book.editions.is_empty()}/>
    <FormButtons submit="Save draft" on.cancel={router.push("/drafts/{id}")}/>
  </form>
}

const first_date_hint = "It has to start no later than the earliest arrival still in the yard."

view EditionFields(edit edition: Draft<Edition>, is_first: Bool) {
  <div class="pair">
    <Field label="Title" value={edit @edition.title} required/>
    <Field
      label="Starting date"
      hint={if is_first { first_date_hint } else { "" }}
      type="date"
      value={edit @edition.starts}
      required
    />
  </div>
  <fieldset>
    <legend>"Containers that are already in the yard"</legend>
    <div class="choices">
      <label class="card choice">
        <input
          type="radio"
          aria-label="Keep their old terms"
          value="keep"
          checked={edit @edition.transition}
        />
        <span>
          "Keep their old terms"
          <small>"Only arrivals from the starting date pay the new rates."</small>
        </span>
      </label>
      <label class="card choice">
        <input
          type="radio"
          aria-label="Switch on the starting date"
          value="switch"
          checked={edit @edition.transition}
        />
        <span>
          "Switch on the starting date"
          <small>"They keep their free days, and go on counting from their arrival."</small>
        </span>
      </label>
      <label class="card choice">
        <input
          type="radio"
          aria-label="Switch, with any extra free days"
          value="switch_with_free_days"
          checked={edit @edition.transition}
        />
        <span>
          "Switch, with any extra free days"
          <small>
            "They get this edition's free days if it has more, counted from their arrival, unless they're charged for a day before it starts."
          </small>
        </span>
      </label>
    </div>
  </fieldset>
  <div class="pair">
    <TariffFields kind={:dry_20} prices={edit @edition.schedule.dry_20}/>
    <TariffFields kind={:dry_40} prices={edit @edition.schedule.dry_40}/>
    <TariffFields kind={:reefer} prices={edit @edition.schedule.reefer}/>
    <TariffFields kind={:dangerous} prices={edit @edition.schedule.dangerous}/>
  </div>
}

view TariffFields(kind: Kind, edit prices: Draft<Tariff>) {
  <div class="card rates" role="group" aria-label={kind.label}>
    <h3>{kind.label}</h3>
    <div class="rate">
      <Field
        label="Free days"
        aria-label="{kind.label}: free days"
        inputmode="numeric"
        value={edit @prices.free_days}
        required
      />
      <Field
        label="Then S$ a day"
        aria-label="{kind.label}: first rate"
        inputmode="decimal"
        value={edit @prices.first_rate}
        required
      />
    </div>
    <div class="steps" tabindex="-1" form-part={edit @prices.steps}>
      for i, _ in @prices.steps key i {
        name = "{kind.label}: step {i + 1}"
        <div class="rate">
          <Field
            label="From day"
            aria-label="{name} from day"
            inputmode="numeric"
            value={edit @prices.steps[i].from_day}
            required
          />
          <Field
            label="S$ a day"
            aria-label="{name} rate"
            inputmode="decimal"
            value={edit @prices.steps[i].rate}
            required
          />
          <button
            type="button"
            class="ghost icon"
            aria-label="Remove {name}"
            on.click={_ = @prices.steps.remove(i)}
          >
            <Icon name={icons.x}/>
          </button>
        </div>
      }
    </div>
    <button
      type="button"
      class="small add"
      aria-label="{kind.label}: add a higher rate"
      on.click={_ = @prices.steps.add()}
    >
      <Icon name={icons.plus}/>"Add a higher rate"
    </button>
  </div>
}
