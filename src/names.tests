test "case, invisible characters and the way that an accent is typed make no difference" {
  (one, other) = each(
    ("Depot", "depot"),
    ("Stra\u{df}e", "STRASSE"),
    ("\u{3bf}\u{3b4}\u{3cc}\u{3c2}", "\u{39f}\u{394}\u{38c}\u{3a3}"),  // with a final sigma
    ("pont-\u{e9}", "pont-e\u{301}"),
    ("vi\u{1ec7}t", "vie\u{302}\u{323}t"),     // two accents, in the other order
    ("\u{d55c}", "\u{1112}\u{1161}\u{11ab}"),  // a Korean syllable and its letters
    ("depot", "\u{feff}de\u{ad}po\u{3164}t\u{fe0f}\u{e0041}"),
    ("\u{200b}", "\u{2060}\u{200d}"),
    ("pont-\u{e9}", "PONT-E\u{200b}\u{301}"),
    ("vi\u{1ec7}t", "VIE\u{302}\u{34f}\u{323}T"),
  )
  expect key(one) == key(other)
}

test "any other difference makes two names" {
  (one, other) = each(
    ("pont-e", "pont-\u{e9}"),
    ("pont-\u{e8}", "pont-\u{e9}"),
    ("mill-bridge", "mill_bridge"),
    ("mill-bridge", "mill\u{2010}bridge"),
    ("duct7", "duct07"),
    ("duct2", "duct\u{b2}"),
    ("a", "\u{430}"),        // Cyrillic
    ("a", "\u{ff41}"),       // full width
    ("kapi", "kap\u{131}"),  // Turkish, with no dot
  )
  expect key(one) != key(other)
}
