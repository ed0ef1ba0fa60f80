import ../rules/helpers { played }

expect signs_of(played("FRIEND")).is_empty()
expect signs_of(played("FRIEND FIN+RED")).map(sign => sign.wording()) == ["FIN & RED, FISHMONGERS"]

test "a firm that opens twice takes up a second trade" {
  signs = signs_of(played("HEART HE+ART OTHER OR+THE HEART HE+ART"))
  expect signs.map(sign => sign.name) == ["HE & ART", "OR & THE", "HE & ART"]
  expect Set.of(signs.map(sign => sign.trade)).size == 3
}
