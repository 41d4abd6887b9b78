// The games that the scripts use. They have the same names in site/src/helpers/games.tests.

export const threeNotes = "calm-a3h2e5"
export const longGame = "calm-a3h2e5j4o3l6n1c6i3b4g3p2"
export const oneNote = "breezy-d5"

// A save of games between friends.
export function saveOf(game, last) {
  return { your_side: "sun", game, last: last && { your_side: "sun", game: last } }
}

export const linkTo = (game) => `/?round=${game}`
