// Takes a log that's pasted, or a file of one.
import browser
import calls
import icons { Icon }
import uploads
import ../../share/log_limits
import ../../src/imports { FileName }

pub data GivenLog { text: Text, file_name: FileName? }

pub view LogForm(edit pasted: Text, on.check: GivenLog) {
  var problem: Text? = none

  action check_file(files: List<File>) {
    skip if running

    @problem = none
    await on.check(await read_log(files)) catch refusal { @problem = refusal.message }
  }

  fn check_pasted() {
    @problem = none
    log_limits.check_size(@pasted.size)
    await on.check(GivenLog { text: @pasted, file_name: none })
  }

  <div class="columns">
    <form
      class="wide"
      on.submit={await check_pasted() catch refusal { @problem = refusal.message }}
    >
      <label>
        "Paste a log"
        <textarea
          class="pasted-log container-number"
          value={edit @pasted}
          placeholder="Container,Move,Date,Line,Type"
          spellcheck="false"
          data-never-store=""
          required
        ></textarea>
      </label>
      <div><button class="primary">"Check"</button></div>
    </form>
    // This mustn't go around the field, since a spreadsheet pastes a picture along with its text.
    <uploads.DropZone class="empty" aria-busy={check_file.running} on.files={check_file(value)}>
      <uploads.FileButton accept=".csv,.tsv,.txt" multiple={false} on.files={check_file(value)}>
        <Icon name={icons.file_up}/>"Check a CSV file"
      </uploads.FileButton>
      <small>"or drop one here"</small>
    </uploads.DropZone>
  </div>
  if @problem is some(message) { <p class="alert danger" role="alert">{message}</p> }
  <p class="muted">
    <small>
      "A log needs the headings Container, Move (IN or OUT), Date (2027-02-20 or 20/02/2027), Line (its code) and Type (20, 40, RF or DG). It can have up to 5,000 rows. Checking saves nothing."
    </small>
  </p>
}

fn read_log(files: [File]) -> GivenLog {
  [file] = files else fail calls.invalid("Check one file at a time.")
  log_limits.check_size(Files.size(file))
  bytes = await Files.read_bytes(file) else fail calls.invalid("That file couldn't be read.")
  GivenLog { text: decoded(bytes), file_name: FileName.of(Files.name(file).first_chars(255)) }
}

// A spreadsheet may save UTF-16, or the computer's own encoding. The five values are ASCII, so a
// letter that's lost in the latter doesn't matter. It becomes one byte, so that the log doesn't
// grow.
fn decoded(bytes: [u8]) -> Text {
  if bytes.le16(0) == 0xfeff {
    return Text.from_utf16(bytes[2..].chunks(2).filter_map(pair => pair.le16(0)))
  }

  bytes.utf8_lossy().replace("\u{fffd}", "?")
}
