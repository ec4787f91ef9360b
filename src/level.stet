// Which rules an exercise is judged by.
import ./note { Spelling }

// Basic has rules 1 to 6. Strict adds 7 to 12, some of which need to know the key.
pub type Level = basic | strict(keynote: Spelling)
