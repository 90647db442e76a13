// What keeps one account from filling the server, or other people's screens.

// That's a talk every week for over five years.
pub const max_talks_each = 300

pub const max_open_talks_each = 20

// Anyone can make more accounts, so the list of other people's open talks has a limit of its own.
pub const max_waiting_talks = 100
