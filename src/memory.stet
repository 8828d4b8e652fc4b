// Whether there's memory for the history, in a run or before a saved one is restored.
must only panic explicitly  // The owner runs this, and a panic there would end the server.

import server/config

const bytes_per_step = 32  // at most, in the history

// Says whether this many more steps would fit. Stopping short of the memory limit leaves operators
// able to read the history.
pub fn has_room_for(steps: Size) -> Bool { config.has_memory_for_growth(steps * bytes_per_step) }
