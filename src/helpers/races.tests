// Has several people act at the same time.
import tasks
import server/scenarios { Call }

// Sends these calls at once, and returns each one's status. The scene is played again for each
// order in which the server might take them. Make a call with a client's `new_call`.
pub fn race(calls: [Call]) -> List<Int> {
  simulate(only: [], () => tasks.map_index(calls.size, i => calls[i].send().status()))
}
