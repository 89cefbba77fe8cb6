// What staff see in place of the overview, until the terminal has an edition and a line.
import widgets/dialog
import ../../src/sample

pub view FirstSteps(has_edition: Bool, has_line: Bool, is_director: Bool) {
  <section>
    <h2>"Set up the terminal"</h2>
    <ol class="list">
      <Step
        title="Publish the first edition"
        href="/new-draft"
        button="Draft it"
        is_done={has_edition}
      >
        "Set the free days and daily rates. Start it no later than the arrival of the oldest container in the yard."
      </Step>
      <Step title="Add the shipping lines" href="/lines" button="Add them" is_done={has_line}>
        "You can then record their containers, and invite their people to see the charges."
      </Step>
    </ol>
  </section>
  if is_director and not has_edition and not has_line {
    <section>
      <h2>"Just looking?"</h2>
      <p>
        "The sample terminal has five lines, three editions, a busy yard and a draft to decide on."
      </p>
      <div><button on.click={await load_sample()}>"Load sample data"</button></div>
    </section>
  }
}

view Step(title: Str, href: Href, button: Str, is_done: Bool, children: view()) {
  <li>
    <div><b>{title}</b><small>children()</small></div>
    if is_done {
      <span class="badge success">"Done"</span>
    } else {
      <a class="button" href={href}>{button}</a>
    }
  </li>
}

fn load_sample() {
  detail =
    "Editions and stays are never erased, so don't do this on a server that you'll use for real."
  if await dialog.confirm("Load the sample terminal?", detail, accept: "Load it") {
    await Server.sample.load()
  }
}
