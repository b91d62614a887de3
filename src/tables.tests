import system { FakeDisk }

with Fs, Disk, FileInfo, FileControl = FakeDisk.new()

data Numbered is csv.Csv { line: Int }

table Remark   | written: Str       | is_one_line: Bool {
  empty        | ""                 | true
  plain        | "late"             | true
  with_comma   | "\"hail, wind\""   | true
  with_quote   | "\"5\"\" funnel\"" | true
  quoted_ditto | "\"\"\"\""         | true
  ditto        | "\""               | false
  left_open    | "\"late"           | false
  with_lf      | "\"hail\nwind\""   | false
  with_cr      | "\"hail\rwind\""   | false
  with_cr_lf   | "\"\"\"\r\n\""     | false
}

// A line has its own number, between two remarks.
type InputLine = blank | row(Remark, Remark)

test "each line is a row of its own, or the input is refused where a cell runs on" (
  heading: Remark,
  lines: List<InputLine>,
  has_cr_lf: Bool,
) {
  ending = if has_cr_lf { "\r\n" } else { "\n" }
  var text = "notes,line,{heading.written}{ending}", expected = List<(Int, Int)>()
  var first_bad: Int? = if heading.is_one_line { none } else { 1 }
  for at, line in lines {
    number = at + 2
    if line is :row(before, after) {
      text += "{before.written},{number},{after.written}"
      expected.push((number, number))
      if not (before.is_one_line and after.is_one_line) { first_bad = first_bad else number }
    }

    text += ending
  }

  Fs.files["sheet.csv"] = text.into_bytes()
  var rows = List<(Int, Int)>(), refused_at: Int? = none
  each_row<Numbered>(
    "sheet.csv",
    (number, take row) => rows.push((number, row.line)),
  ) catch BadInput.bad_line(number, _) {
    refused_at = number
  }

  expect refused_at == first_bad
  if first_bad is none { expect rows == expected }
}
