// The ids that a device gives to its own sections and runs, without asking the server.

// There are so many that two devices won't draw the same one, and they're all below 2^53, above
// which JavaScript would round a number in JSON.
const id_count = 1 << 50

pub fn random_id() -> Int { Random.below(id_count) }
