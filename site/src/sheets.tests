test "a message goes on the line after the last, and can be taken off again" {
  var sheets = Sheets {
    messages: each("# log\n\n1A reversed", "# log\r\n\r\n1A reversed\r\n \r\n"),
  }

  expect sheets.add_message("1A reversed") == 3
  expect sheets.messages == "# log\n\n1A reversed\n1A reversed"
  expect sheets.remove_message(3, "1A reversed")
  expect not sheets.remove_message(3, "1A reversed")
  expect sheets.messages == "# log\n\n1A reversed"
}
