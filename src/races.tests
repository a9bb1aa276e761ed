// A helper for the scenes in which two calls come at once.
import tasks
import server/scenarios { Reply, wait }

// A scene is too long to be tried in many orders of its tasks. So this also tries each head start
// of up to 5 ms, for either call. It returns which of the two went through.
pub fn race(first: concurrent fn() -> Reply, second: concurrent fn() -> Reply) -> (Bool, Bool) {
  head_start = each(-5..=5)
  replies = simulate(only: [], () => tasks.map_index(2, i => {
    wait(1ms * max(0, if i == 0 { -head_start } else { head_start }))
    if i == 0 { first() } else { second() }
  }))

  // A 500 would mean that only a rule's guard had stopped it.
  expect replies.all(reply => reply.status() < 500)
  (replies[0].status() == 200, replies[1].status() == 200)
}
