fn problems_in(input: Str, format: Format = :lines) -> List<Text> {
  _ = parse(input, format) catch refusal { return refusal.problems }
  []
}

test "a spreadsheet's export is read, with its mark, CR LF and blank lines" {
  expect parse("\u{feff}./a b\tväxel/c\r\n\r\nd\te", :lines)
    == [Row { number: 1, from: "a b", to: "växel/c" }, Row { number: 3, from: "d", to: "e" }]
  expect parse("", :lines).is_empty()
}

test "paths that end in NULs may hold tabs and line breaks" {
  expect parse("a\tb\0c\n\0d\0e\0", :nulls)
    == [Row { number: 1, from: "a\tb", to: "c\n" }, Row { number: 2, from: "d", to: "e" }]
  expect problems_in("a\0b\0c\0", :nulls)
    == ["row 2: expected two paths, the old one and the new one"]
  expect problems_in("a\0cut-sho", :nulls) == ["row 1: the last NUL is missing"]
}

test "names that aren't UTF-8 stay apart" {
  expect parse(['a', '\t', 0xe4, '\n', 'b', '\t', 0xe5], :lines).size == 2
}

test "a name may be 255 bytes long, and no longer" {
  expect problems_in("a\t{"n".repeat(255)}").is_empty()
  expect problems_in("a\t{"n".repeat(256)}")[0].ends_with("has a name of more than 255 bytes")
}

test problems_in {
  "a\tx\nb\ty\nc\t./x"  => [`row 3: row 1 also sends a file to "x"`]
  "a\tx\na\ty"          => [`row 2: "a" is also listed in row 1`]
  "a"                   => ["row 1: expected two paths, the old one and the new one"]
  "a\tb\tc"             => ["row 1: expected two paths, the old one and the new one"]
  "a\t/b"               => [`row 1: "/b" isn't relative to the root`]
  "a\t../b"             => [`row 1: "../b" has a part that's empty, . or ..`]
  "a\tb/./c"            => [`row 1: "b/./c" has a part that's empty, . or ..`]
  "a\t.regroup-journal" => [`row 1: ".regroup-journal" is reserved for the journal`]
  "a\tb/"               => [`row 1: "b/" has a part that's empty, . or ..`]
  "a\0\tb"              => [`row 1: "a\x00" has a NUL in it`]
}
