fn song_of(water: Water, notes: [(Beat, Note)]) -> Song {
  var song = Song(water)
  for (beat, note) in notes { song.add(Move { beat, note }) }
  song
}

test "notes that clash across the end of the loop are refused" {
  var song = song_of(:calm, [(14, :mi)])
  tried = Move { beat: 2, note: :fa }
  expect song.add(tried) fails Conflict {
    trouble: :clash,
    placed: Move { beat: 14, note: :mi },
    ..,
  }

  song.add(Move { beat: 2, note: :la })
  expect song.note_at(2) == :la
}

test "the last beat leads to the first by the chart of leaps" {
  song = song_of(:calm, [(15, :do)])
  troubles = Note.all.map(note => song.conflict(Move { beat: 0, note })?.trouble)
  expect troubles == [some(:repeat), none, none, some(:leap), some(:leap), some(:leap)]
}

test "a full beat is named ahead of an earlier clash" {
  song = song_of(:calm, [(0, :do), (4, :sol)])
  expect song.conflict(Move { beat: 4, note: :re })?.trouble == :taken
}

test "one note closes off choices on its own beat, its neighbors and its partners" {
  song = song_of(:calm, [(0, :mi)])

  // Sun loses three on the beat, and mi on each neighbor.
  expect song.choices(:sun).size == 48 - 3 - 2

  // Moon loses three on the beat, la on each neighbor, and re and fa on three partners.
  expect song.choices(:moon).size == 48 - 3 - 2 - 6
}
