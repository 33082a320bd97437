// How the prose names two guests together.
import ../rules/guests { Guest }

// At the start of a sentence: "The Admiral and the Captain".
pub fn couple(a: Guest, b: Guest) -> Text { "{a.short_title} and {b.mention()}" }

// In the middle of one: "the Admiral and the Captain".
pub fn mention_couple(a: Guest, b: Guest) -> Text { "{a.mention()} and {b.mention()}" }
