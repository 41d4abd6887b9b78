// A deep search would stall the picture, so it's done in a worker if there is one.
import worker

// A worker's script is fetched when it's first needed, and the connection may have stalled by then.
const time_limit = 3s

// Gives none if there's no worker, or it hasn't answered in time.
pub fn ask<R: Owned + Copy>(search: pure fn() -> R uses nothing) -> R? {
  await race(
    () => await worker.run(search),
    () => {
      await sleep(time_limit)
      none
    },
  )
}
