const header = "finding,subject,date,places\n"

fn read(file: [u8]) -> List<Finding> { parse(file, "2027-01-07") }

test "a file is read as a spreadsheet saves it" {
  file = each(
    "{header}untraced,2,2026-03-01,\nprobed,\"7, Église\",2027-01-07,0",
    "\u{feff}finding,subject,date,places\r\nuntraced,2,2026-03-01,\r\n"
      + "probed,\"7, Église\",2027-01-07,0\r\n,,,\r\n\r\n",
    "Date,Finding,Subject,Places,By\n2026-03-01,Untraced, 2 ,,Jo\n"
      + "2027-01-07,PROBED,\"7, Église\",0.00,\n",
  )
  expect read(file) == [
    Finding { line: 2, kind: :untraced, subject: "2", day: "2026-03-01" },
    Finding { line: 3, kind: :probed(0), subject: "7, Église", day: "2027-01-07" },
  ]
}

test "a malformed line is named" {
  line = each(
    "lost,2,2026-03-01,",
    "untraced, ,2026-03-01,",
    "untraced,2,2026-03-01{each("", ",0", ",,")}",
    "untraced,\"2,2026-03-01,",
    "probed,A/1,{each("", "2026", "2026-05", "2026-02-30", "01/05/2026", "2027-01-08")},1",
    "probed,A/1,2026-05-01,{each("", "-1", "1.5", "one", "99999999999999999999")}",
  )
  expect read("{header}untraced,2,2026-03-01,\n\n{line}\n") fails BadLine { line: 4, .. }
}

test "a line that isn't UTF-8 is named" {
  file = "{header}probed,*glise 7,2026-05-01,1\n".bytes.replace("*", [0xc9])
  expect read(file) fails BadLine { line: 2, .. }
}

test "a file needs its headings, but no findings" {
  expect read(header).is_empty()
  file = each("", "untraced,2,2026-03-01,\n", "finding,subject,date\n", "date,{header}")
  expect read(file) fails BadLine { line: 1, .. }
}

test "any bytes are read, or refused by one of their lines" (bytes: List<u8>) {
  file = concat([each("", header), bytes])
  _ = read(file) catch bad {
    expect 1 <= bad.line <= file.count(byte => byte == '\n') + 1
    return
  }
}
