// How a sheet's id is spelled.
test "a sheet's id reads back" (sheet: SheetId) { expect SheetId.read("{sheet}") == sheet }

test "a sheet's id has only one spelling" {
  expect SheetId.read(each("", "1", "1-", "-1-1", "1--1", "01-1", "+1-1", "1-1-1", "10000-0"))
    is none
}

test "a message spells a sheet's id as a path does" (sheet: SheetId) {
  expect "{sheet.in_words()}" == "{sheet}"
}
