test "any name is like itself in either case" (name: Text) {
  expect are_alike(name, unicode.upper(name)) and are_alike(unicode.lower(name), name)
}

test "Turkish has its own pairs of letters" {
  expect are_alike("Işık", "IŞIK") and are_alike("İpek", "ipek") and are_alike("Işık", "ışık")
  expect are_alike("Bilgi Yazılım", each("BİLGİ YAZILIM", "BILGI YAZILIM"))
  expect are_alike("ı\u{307}", "I\u{307}") and are_alike("ı\u{301}", "I\u{301}")
  expect not are_alike("ılık", "ilik")
}

test "an accent counts, but not how it was typed" {
  expect are_alike("Ölwerk", "o\u{308}lwerk") and not are_alike("Ölwerk", "Olwerk")
}

test "an iota subscript is like its capital" { expect are_alike("ᾗ\u{301}", "ἯΙ\u{301}") }
