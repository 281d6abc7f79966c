// Prints a key or a value for a report.

// A LogLine cuts each text or record at this many bytes.
const log_limit = 1000

// The value in full, on one line. Text is quoted and escaped, so that "" and a stray space can be
// seen. A plain string wouldn't quote it, so this is the value's form in a log, unless that's cut.
pub fn printed<T: Shown>(value: T) -> Text {
  line = logged(value)
  if not is_cut(line) { return with_usual_escapes(line) }
  on_one_line(if is_long_text(value) { quoted("{value}") } else { "{value}" })
}

fn logged<T: Shown>(value: T) -> Text {
  line: LogLine = "{value}"
  "{line}"
}

// A log escapes each quote in a text, so those that are left are where one begins or ends.
fn is_cut(line: Str) -> Bool {
  line.size > log_limit
    and line.split('"').any(piece => piece.size > log_limit and piece.ends_with("..."))
}

data Probe<T> { value: read T }

// Whether a value that a log cuts is printed as one text, and not by its parts. Generic code can't
// ask a type that, and a log quotes both when they're cut. But inside a record, it quotes just
// text.
fn is_long_text<T: Shown>(value: T) -> Bool {
  logged(Probe<T> { value }).starts_with(`"Probe { value: \x22`)
}

fn with_usual_escapes(take line: Text) -> Text {
  if not line.has('\\') { return line }
  line.replace(`\x22`, `\"`).replace(`\x0a`, `\n`).replace(`\x5c`, `\\`)
}

fn quoted(text: Str) -> Text { "\"{text.replace(`\`, `\\`).replace(`"`, `\"`)}\"" }

fn on_one_line(text: Str) -> Text {
  var line = ""
  for char in text.chars {
    if char == '\n' {
      line.add(`\n`)
    } else if char.is_unsafe_to_print() {
      for byte in "{char}".bytes { line.add("\\x{byte.hex(2)}") }
    } else {
      line.push_char(char)
    }
  }

  line
}
