// A deep search would stall the picture, so it's done in a worker if there is one.
import worker
import ./game { Game }
import ./rival { Rival }
import ./song { Move }

// A worker's script is fetched when it's first needed, and the connection may have stalled by then.
const time_limit = 3s

// Gives none if there's no worker, or it hasn't answered in time.
pub fn ask<R: Owned + Copy>(search: pure fn() -> R uses nothing) -> R? {
  await race(
    () => await worker.run(search),
    () => {
      await sleep(time_limit)
      none
    },
  )
}

// The move that this rival would make.
pub fn think(rival: Rival, take position: Game, seed: Int) -> Move? {
  (await ask(() => rival.choose(position, seed))) else rival.choose(position, seed)
}
