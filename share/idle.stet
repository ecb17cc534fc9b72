// How long a sign-in lasts once it's been left. It has to last 20 minutes after its last use, and
// to have ended after 45.

// The server ends a session this long after its last request. It doesn't count the requests by
// which a screen updates itself, so the page reports the use that makes none, such as typing.
pub const timeout = 25m

// The page leaves this long between reports.
pub const report_gap = 1m

// It repeats a report for this long, since the network may lose one, and so may a server's crash.
pub const report_time = 10m

// After this long with no use, a page hides its screen without waiting to hear from the server.
pub const hide_time = 40m

// A tab may be closed between two reports.
expect timeout - report_gap >= 20m

// The last report may be slow, and the server checks an open screen only every 30 seconds.
expect report_time + timeout + 1m <= hide_time

// A browser may run a hidden tab's timers only once a minute.
expect hide_time + 1m <= 45m
