// Input that many tests send, and the numbers that its messages get.

pub const root_cause = "db error checkpoint failed\n"
pub const sign_in = "audit info user 7 signed in\n"
pub const warning = "web warn slow\n"
pub const timeout = "web error timeout\n"

pub fn hits(count: Size) -> Text { "web debug GET /some/page 200\n".repeat(count) }

pub fn span(first: Int, last: Int) -> List<Int> { List.filled_by(last - first + 1, i => first + i) }
