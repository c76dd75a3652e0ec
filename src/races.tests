// Two calls that are made at the same moment.
import tasks
import server/scenarios { Call, Reply }

// Sends both at once, and gives `check` their replies in the order that they're passed here. The
// test is run again for each order that the server may take them in, with no faults.
pub fn race(first: Call, second: Call, check: fn([Reply])) {
  simulate(only: [], () => {
    check(tasks.map_index(2, i => if i == 0 { first.send() } else { second.send() }))
  })
}
