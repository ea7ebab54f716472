// The calendars that the page opens with.
pub const sample_text: Str = embed "sample.txt"
