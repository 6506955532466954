// Reads the relocation table, and checks what can be checked without looking at the disk.
import system
import ./journal
import ./quoting { quoted }

const max_name_bytes = 255  // Linux's NAME_MAX

// Both paths are relative to the root, and have only one spelling, so they can be compared as text.
pub data Row { number: Int, from: Text, to: Text }

// With `:lines`, a row is OLD, a tab, NEW and a line break. With `:nulls`, each path ends in a NUL.
pub type Format = lines | nulls

// The reasons why nothing will be moved, with a line for each.
pub data Refusal { problems: List<Text> }

pub fn problem(row_number: Int, message: Str) -> Text { "row {row_number}: {message}" }

pub fn parse(input: [u8], format: Format) -> List<Row> {
  claim if succeeds { are_distinct(result.map(row => row.to)) }
  claim if succeeds { are_distinct(result.map(row => row.from)) }

  var rows = List<Row>(), problems = List<Text>()
  for index, written in split_rows(input, format) {
    if written.is_empty() { continue }
    _ = rows.push(parse_row(index + 1, written, format)) catch BadRow(bad) {
      problems.push(problem(index + 1, bad.message))
    }
  }

  listed_twice = repeats(rows.map(row => row.from))
  for (first, again) in listed_twice {
    row = rows[again]
    problems.push(
      problem(row.number, "{quoted(row.from)} is also listed in row {rows[first].number}")
    )
  }

  clashes = repeats(rows.map(row => row.to))
  for (first, again) in clashes {
    row = rows[again]
    problems.push(
      problem(row.number, "row {rows[first].number} also sends a file to {quoted(row.to)}")
    )
  }

  if not problems.is_empty() { fail Refusal { problems } }
  rows
}

pub spec fn are_distinct(paths: [Text]) -> Bool {
  every i in 0..paths.size {
    every j in 0..i { paths[j] != paths[i] }
  }
}

// For each path that has come before, returns the position of its first use and its own.
fn repeats(paths: [Text]) -> List<(Size, Size)> {
  claim result.is_empty() == are_distinct(paths)

  var first_use = Map<Text, Size>(), found = List<(Size, Size)>()
  for at, path in paths {
    invariant every i in 0..at { first_use.has(paths[i]) }
    invariant every used, first in first_use { first < at and paths[first] == used }

    if first_use.get(path) is some(first) { found.push((first, at)) } else { first_use[path] = at }
  }

  found
}

// Splits the input into the bytes of each row.
fn split_rows(input: [u8], format: Format) -> List<[u8]> {
  match format {
    :lines => {
      unmarked = input.strip_prefix([0xef, 0xbb, 0xbf]) else input
      unmarked.split('\n').map(line => line.strip_suffix("\r") else line)
    }
    :nulls => {
      var found = List<[u8]>(), start = 0, has_separator = false
      for at, byte in input {
        if byte != 0 { continue }
        if has_separator {
          found.push(input[start..at + 1])
          start = at + 1
        }

        has_separator = not has_separator
      }

      found.push(input[start..])
      found
    }
  }
}

type BadRow { message: Text }

fn parse_row(number: Int, written: [u8], format: Format) -> Row {
  fields = match format {
    :lines => written.split('\t').list()
    :nulls => {
      whole = written.strip_suffix("\0") else fail BadRow { message: "the last NUL is missing" }
      whole.split(0).list()
    }
  }

  [from, to] = fields
    else fail BadRow { message: "expected two paths, the old one and the new one" }

  Row { number, from: parse_path(from), to: parse_path(to) }
}

fn parse_path(written: [u8]) -> Text {
  path = written.strip_prefix("./") else written
  if flaw_in(path) is some(flaw) {
    fail BadRow { message: "{quoted(system.decode_file_name(written))} {flaw}" }
  }

  system.decode_file_name(path)
}

fn flaw_in(path: [u8]) -> Text? {
  if path.starts_with("/") { return "isn't relative to the root" }
  if path.has(0) { return "has a NUL in it" }
  if journal.is_reserved(path.cut('/').0.utf8_lossy()) { return "is reserved for the journal" }
  for name in path.split('/') {
    if name.is_empty() or name == ".".bytes or name == "..".bytes {
      return "has a part that's empty, . or .."
    }

    if name.size > max_name_bytes { return "has a name of more than {max_name_bytes} bytes" }
  }

  none
}
