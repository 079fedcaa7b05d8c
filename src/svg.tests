test "a page has its true size, and its text is escaped" {
  file = page("A & B", "<c>", 1005, [paragraph(0, 0, ["one", "two"], :body)]).xml()
  expect file.contains(`width="186.0mm" height="100.5mm" viewBox="0 0 1860 1005"`)
  expect file.contains(">A &amp; B</text>") and file.contains(">&lt;c&gt;</text>")
  expect file.contains(">one</text>") and file.contains(">two</text>")
}
