import ./pricked { cloth, mine, tracks }

fn shelf_of(names: [Text]) -> Shelf {
  :playable(twist) = playable.judge(tracks(mine)) else panic("the twist is playable")
  var shelf = Shelf()
  for i, name in names { shelf.add("id {i}", name, 0, twist) }
  shelf
}

fn names(shelf: Shelf) -> List<Text> { shelf.patterns()[5..].map(each => each.name) }

test "a name has 1 to 20 characters once it's trimmed, however many bytes they take" {
  for name in ["", " \t\u{a0}"] { expect Shelf().refusal("new", name) == :no_name }
  for character in ["a", "ë", "e\u{308}", "🧵"] {
    expect Shelf().refusal("new", character) is none
    expect Shelf().refusal("new", "  {character.repeat(20)} ") is none
    expect Shelf().refusal("new", character.repeat(21)) == :long_name
  }
}

test "a name differs from every other pattern's, ignoring case, but may be its own" {
  shelf = shelf_of(["Zoë", "Cloth"])
  expect shelf.refusal("new", " twist ") == :name_taken("Twist")
  expect shelf.refusal("id 1", "ZOE\u{308}") == :name_taken("Zoë")
  expect shelf.refusal("id 0", "ZOË") is none and shelf.refusal("new", "Zoe") is none
}

test "the player's patterns follow the spider, without any that the card wouldn't have kept" {
  shelf = shelf_of([" B ", "b", "SPIDER", "", "x".repeat(21), "A"])
  expect names(shelf) == ["Spider", "B", "A"]
}

test "there's room for 24, which can still be changed" {
  shelf = shelf_of(List.filled_by(25, i => "No. {i + 1}"))
  expect names(shelf).last() == "No. 24"
  expect shelf.refusal("new", "Another") == :full and shelf.refusal("id 3", "Another") is none
}

test "renaming keeps the stars, and changing the threads clears them" {
  var kept = Kept { name: "Cloth", threads: tracks(cloth), stars: 1, place: 0 }
  worked = track.pattern_of(tracks(cloth))
  expect kept.revise(kept.design(), Design { name: "Linen", threads: tracks(cloth) })
  expect kept.stars == 1
  for stars in [3, 2] { kept.earn(worked, stars) }
  expect kept.stars == 3
  reordered = tracks("H0 H12, F0 F12, E0 I4 E8 I12")
  expect kept.revise(kept.design(), Design { name: "Linen", threads: reordered })
  kept.earn(worked, 3)
  expect kept.stars == 0
}

test "a stored pattern is damaged if it couldn't have been drawn" {
  kept = Kept { name: "Cloth", threads: tracks(cloth), stars: 2, place: 7 }
  text = json.encode(kept)
  expect Kept.read(text) == kept and Kept.read(text[..text.size - 1]) is none
  (from, to) = each(
    (`"row":4`, `"row":1`),
    (`"row":8`, `"row":11`),
    (`"row":12`, `"row":10`),
    (`"row":0`, `"row":2`),
    (`"column":5`, `"column":13`),
    (`"stars":2`, `"stars":4`),
    (`"threads":[`, `"threads":[{"holes":[]},`),
  )

  expect Kept.read(text.replace(from, to)) is none
  expect Kept.read(json.encode(Kept { ..kept, threads: tracks("{cloth}, {mine}, {mine}") })) is none
}
