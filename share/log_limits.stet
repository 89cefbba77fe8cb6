// The most that a gate's log may have.
import calls

pub const max_rows = 5_000
pub const max_bytes = 1_000_000

// The page asks this too, so that it needn't read or send a huge file.
pub fn check_size(bytes: Int) {
  if bytes > max_bytes {
    fail calls.invalid("That log is over 1 MB. Import it in parts.")
  }
}
