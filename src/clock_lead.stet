// How far ahead of the server's clock a run may start. A later one is from the future: it's refused
// as an upload, and if it was accepted while the clock was ahead, it isn't an outcome yet and
// pruning leaves it alone.

// A machine's clock may be this far ahead. Without a limit, one run from next year would fill a
// slot that hasn't come, and pass for the job's newest until then.
pub const max_clock_lead = 5m

// The limit that README.md promises. Claims use this and not the code's, so that a slip in that
// fails their proofs, and doesn't change what they say.
pub spec fn promised_lead() -> Duration { 5m }
