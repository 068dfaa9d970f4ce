import error

test "any message names a size by what the API calls it" {
  size = each(DiaperSize.all)
  sent = json.decode<Text>(json.encode(size))
  message: error.Sentence = "{size}"
  expect "{message}" == if sent == "newborn" { sent } else { "size {sent}" }
}
