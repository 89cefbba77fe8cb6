// Writes a gate's logs, and checks, records and undoes them.
import calls { Seen }
import server/scenarios { TestClient }
import ../imports { Check }
import ../past_imports
import ./accounts { hire_sam }
import ./boxes { box_a, box_b, box_c, box_d, box_e }
import ./staff_work { record_stay, void_stay }
import ./yards { empty_flat_yard }

pub fn log_of(rows: [Text]) -> Text { "Container,Move,Date,Line,Type\n{rows.join("\n")}" }

pub fn log_with_notes(rows: [Text]) -> Text { log_of(rows).replace("Type\n", "Type,Note\n") }

pub fn checked(staff: TestClient, rows: [Text]) -> Check {
  staff.send(Server.imports.check(log_of(rows)))
}

pub fn outcomes(staff: TestClient, rows: [Text]) -> Text {
  checked(staff, rows).rows.map(row => Text(row.outcome.name)).join(" ")
}

// Checks a log, and returns the call that records what the check showed.
pub fn recording(staff: TestClient, log: Str) -> calls.ExportCall<Text> {
  shown = staff.send(Server.imports.check(log)).new_moves
  Server.imports.record(log, "gate.csv", Seen.of(shown))
}

// Returns the import's id.
pub fn import_rows(staff: TestClient, rows: [Text]) -> Text {
  staff.send(recording(staff, log_of(rows)))
}

pub fn undoing(id: Str) -> calls.ExportCall<()> { Server.past_imports.undo(id, "The wrong week") }

// ## Logs for `flat_yard_with_a`

// A leaves, B comes and goes, and C arrives. The last row is known.
pub const usual_rows: List<Text> = [
  "{box_b},OUT,2027-02-28,KES,RF",
  "{box_a},OUT,26/02/2027 23:50,MER,20",
  "{box_c},IN,01/03/2027,MER,40",
  "{box_b},IN,2027-02-18,KES,Reefer",
  "{box_a},IN,2027-02-20,MER,20",
]

// What `stays_listed` gives once those have been recorded.
pub const usual_yard: List<Text> = [
  "KES-0001 {box_b} departed 60.00",
  "MER-0001 {box_a} departed 20.00",
  "MER-0002 {box_c} in_yard 0.00",
]

// A has a stay before MER-0001 and one after it, and B visits for a day.
pub const returning_rows: List<Text> = [
  "{box_a},IN,2027-02-27,KES,20",
  "{box_a},OUT,2027-02-27,MER,20",
  "{box_b},OUT,2027-02-27,MER,20",
  "{box_b},IN,2027-02-27,MER,20",
  "{box_b},IN,2027-02-27,MER,20",
  "{box_a},OUT,2027-02-10,KES,20",
  "{box_a},IN,2027-02-01,KES,20",
]

pub const mistaken_rows: List<Text> = [
  "{box_a},OUT,2027-02-26,KES,20",
  "{box_b},IN,2027-02-20,MER,20",
  "{box_b},OUT,2027-03-02,MER,20",
  "{box_c},IN,2026-12-31,MER,20",
  "{box_d},IN,2027-02-25,XYZ,20",
  "CSQU3054384,IN,2027-02-25,MER,20",
  "{box_e},IN,2027-02-24,MER,DG",
]

// ## A departure that has been overruled

pub const overruled_departure: Text = "{box_a},OUT,2027-02-05,MER,20"

// A's arrival is typed as 2 February, a log ends that stay on the 5th, and staff void it. Returns
// Sam.
pub fn void_a_mistyped_stay() -> TestClient {
  sam = hire_sam(empty_flat_yard())
  reference = record_stay(sam, "MER", box_a, :dry_20, "2027-02-02")
  _ = import_rows(sam, [overruled_departure])
  void_stay(sam, reference)
  sam
}
