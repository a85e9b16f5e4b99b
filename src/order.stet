// Notices snapshots that may be out of order, from the numbers in their names. Those can't say
// which order is right, since redshifts fall where other numbers rise.
import printf

type Direction = rise | fall

// Returns a line for the user if the numbers go both ways.
pub fn warning(names: [Text]) -> Text? {
  require names.size > 0

  steps = List.filled_by(names.size - 1, at => direction(names[at], names[at + 1]))
  if not steps.has(:rise) { return none }

  at = try steps.find(:fall)
  fall = printf.replace_control_chars("from {names[at]} to {names[at + 1]}")
  "warning: check the order of the snapshots: their numbers fall {fall}, but rise elsewhere"
}

// Returns none unless the names differ in their numbers, and in nothing else.
fn direction(earlier: Str, later: Str) -> Direction? {
  ours = runs(earlier)
  theirs = runs(later)
  if ours.size != theirs.size { return none }

  var first: Direction? = none
  for at, run in ours {
    if number(run) is some(before) and number(theirs[at]) is some(after) {
      if first is none and before != after {
        first = if before < after { :rise } else { :fall }
      }
    } else if run != theirs[at] {
      return none
    }
  }

  first
}

// Cuts a name into runs of digits, and runs of other bytes.
fn runs(name: Str) -> List<[u8]> { name.bytes.chunks_by(byte => byte.is_digit()) }

// Returns a key that sorts as the number does, however many digits it has.
fn number(run: [u8]) -> (Int, [u8])? {
  if not run.all(byte => byte.is_digit()) { return none }
  digits = run[run.skip(0, "0")..]
  (digits.size, digits)
}
