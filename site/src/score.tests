import ./helpers/hearing { spelled }

test "every voice sings the same tune, from its own entry" {
  var song = Song(:choppy)
  song.add(Move { beat: 15, note: :mi })
  song.add(Move { beat: 0, note: :re })
  expect spelled(whole_round(song, 2))
    == "1:re 0-1, 1:mi 15-16, 1:re 16-17, 1:mi 31-32, "
      + "2:re 3-4, 2:mi 18-19, 2:re 19-20, 2:mi 34-35, "
      + "3:re 8-9, 3:mi 23-24, 3:re 24-25, 3:mi 39-40"
}

test "a new note is joined by the voices behind it" {
  var song = Song(:calm)
  move = Move { beat: 1, note: :la }
  song.add(Move { beat: 13, note: :do })
  song.add(move)
  expect spelled(arrival(song, move)) == "1:la 0-3, 2:do 1-3"
}

expect whole_round(Song(:calm), 3).is_empty()
expect spelled(pair(:do, :re)) == "1:do 0-1, 2:re 1-2, 1:do 2-5, 2:re 2-5"
expect spelled(leap(:do, :la)) == "1:do 0-1, 1:la 1-2"
