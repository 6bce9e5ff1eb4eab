// Has several people call the server at the same moment.
import tasks
import server/scenarios { Call, Reply }

// Sends the calls at once, in many orders, and gives `check` their replies each time. Make each
// call with a client's `new_call`.
pub fn race(attempts: [Call], check: fn([Reply])) {
  simulate(only: [], () => check(tasks.map_index(attempts.size, i => attempts[i].send())))
}

pub fn statuses(replies: [Reply]) -> List<Int> { replies.map(reply => reply.status()) }
