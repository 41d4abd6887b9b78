import ./helpers/games { long_game, written }

fn trying(count: Size, rival: Bool = false) -> Shelf {
  lineup = Lineup { rival: if rival { :heron } else { none } }
  source = Contest { lineup, game: written(long_game.text) }
  Shelf(source, none).after_starting(source.tried_from(count))
}

fn is_kept_after(take shelf: Shelf, steps: [Size]) -> Bool {
  for step in steps { shelf = shelf.continued(written(long_game.text).as_of(step)) }
  shelf.current.is_worth_keeping()
}

test "a try is worth keeping just while it holds a note that a person placed" {
  expect not is_kept_after(trying(6), []) and is_kept_after(trying(6), [7])
  expect not is_kept_after(trying(6), [7, 6]) and not is_kept_after(trying(6), [5])

  // The same note counts once it has been taken back and placed again.
  expect is_kept_after(trying(6), [5, 6])
}

test "a rival's answer to a try doesn't make it worth keeping, but yours does" {
  expect not is_kept_after(trying(3, rival: true), [4])
    and is_kept_after(trying(3, rival: true), [4, 5])
}

test "a change of water keeps the last game, and doesn't make a try worth keeping" {
  changed = trying(3, rival: true).after_changing_water(:breezy)
  expect changed.current.game == written("breezy-a3h2e5") and changed.current.copied == 3
  expect changed.current.lineup == Lineup { rival: :heron }
  expect changed.last?.game == written(long_game.text) and not changed.current.is_worth_keeping()
}
