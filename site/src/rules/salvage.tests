test "whatever the page stores is read back whole" (stored: StoredShelf) {
  shelf = Shelf(stored)
  expect salvage(json.encode(shelf)) == shelf
}

test "text with no list of versions has nothing to salvage" {
  expect salvage(each("", `{"versions":[`, `{"versions":1}`, `{"next_id":1}`, "[]")) is none
}
