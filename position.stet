// Lets a claim speak of every position in an endless stream. It's never compiled.

// Unlike an Int in an `every`, this has no upper limit.
pub spec data Position { index: Int }
