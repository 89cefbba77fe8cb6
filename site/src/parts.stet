// Small parts that several screens use.
import widgets/dialog
import ../../share/dates { written_time }
import ../../share/money { Sgd, difference, percent_change }
import ../../src/history { Entry }
import ../../src/lines { Line }

pub view TitledDialog(title: Str, on.close, children: view()) {
  <dialog.Dialog aria-label={title} class="stack" on.close={on.close()}>
    <h2>{title}</h2>
    children()
  </dialog.Dialog>
}

// The end of a form.
pub view FormButtons(submit: Str, on.cancel) {
  <footer>
    <button type="button" on.click={on.cancel()}>"Cancel"</button>
    <button class="primary">{submit}</button>
  </footer>
}

// The options of a select that chooses a shipping line.
pub view LineOptions(all_lines: [Line]) {
  <option value="">"Choose a line"</option>
  for line in all_lines.sorted_by(it => it.name[..]) {
    <option value={line.code}>{line.name}</option>
  }
}

pub view History(entries: [Entry]) {
  <ul class="list history">
    for i, entry in entries key i {
      <li>
        <div><span>{entry.what}</span><small>"{entry.who} · {written_time(entry.at)}"</small></div>
      </li>
    }
  </ul>
}

// One figure in a `<dl class="stats">`.
pub view Stat(label: Str, value: Str, note: Str) {
  <div><dt>{label}</dt><dd>{value}</dd><dd>{note}</dd></div>
}

// How much more or less a customer would pay.
pub view Change(from: Sgd, change: Sgd) {
  <div>
    <span class.muted={change == 0} class.warning={change > 0} class.success={change < 0}>
      {difference(change)}
    </span>
    if change != 0 and percent_change(from, change) is some(percent) { <small>{percent}</small> }
  </div>
}

pub view ContainerLink(number: Str, reference: Str, note: Str) {
  <div>
    <a class="container-number" href="/containers/{reference}">{number}</a><small>{note}</small>
  </div>
}
