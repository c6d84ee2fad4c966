import ./helpers { member, places }

test "a link that says nothing new doesn't count" {
  ancestry = Ancestry(Hierarchy(places, [
    member("Munich", "City", ["Bavaria", "Germany", "Bavaria"]),
    member("Berlin", "City", ["Germany", "Germany"]),
    member("Border", "City", ["Austria", "Bavaria"]),
    member("Enclave", "City", ["Austria", "Germany"]),
    member("Bavaria", "Province", ["Germany"]),
    member("Germany", "Country"),
    member("Austria", "Country"),
  ]))

  expect find_links_that_count(ancestry) == [[4], [5], [4, 6], [5, 6], [5], [], []]
}
