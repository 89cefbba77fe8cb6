// Saves each date that the server runs on, so that a clock that's set back can be noticed.
import tasks
import server/rules
import ../share/dates { in_singapore }
import ./state { database }

// Runs until the server stops. A job that's due at midnight would miss a clock that's put right
// after running ahead, so this keeps looking.
pub fn keep_up() {
  loop {
    if is_out_of_date() {
      database.change(rules.no_caller(), (db, tx) => {
        db.latest_date = db.charged_through(in_singapore(tx.now))
      })
    }

    if tasks.sleep(10s) is not :woke { return }
  }
}

fn is_out_of_date() -> Bool {
  db = database.state()
  db.latest_date != db.charged_through(in_singapore(Clock.now()))
}
