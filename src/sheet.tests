import ./helpers

fn spans(text: Str) -> List<(Month, Month)> {
  var found = List<(Month, Month)>()
  each_row(text, ["from", "to"], row => found.push(row.first_and_last()))
  found
}

fn problems(text: Str) -> List<Text> {
  _ = spans(text) catch refused { return helpers.problem_lines(refused) }

  []
}

test "columns are found by name, in a file as a spreadsheet saves it" {
  expect spans("\u{feff}to,note, from\r\n0001-01,\"a, b\",\u{3000}0000-02 \r\n,,\r\n") == [(1, 12)]
}

test "an empty end is open" {
  expect spans("from,to\n0000-01,") == [(0, calendar.last_month)]
}

test "a header has to have every column" {
  expect problems("") == ["1: the header lacks from, to"]
  expect problems("from,until\n") == ["1: the header lacks to"]
}

test "every bad row is reported, up to any damage that ends the reading" {
  expect problems("from,to\n2020-02,2020-01\n2020-01,2020-01\n\nJan-20,\n2020-01\nx,") == [
    "2: to is before from",
    "5: from must be a month such as 2027-01, not \"Jan-20\"",
    "6: {csv.ErrorKind.wrong_cell_count.message()}",
  ]
}
