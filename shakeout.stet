// Varies what a contract leaves unspecified, such as iteration order and tie-breaking, and
// pinpoints the unpromised behavior that a test depends on.

pub module
