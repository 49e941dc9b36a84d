// Text from a Chinese keyboard or a spreadsheet has spaces that look like the ordinary one.

// Turns each full-width or no-break space into an ordinary one.
pub fn normalize(text: Str) -> Text { text.replace("\u{3000}", " ").replace("\u{a0}", " ") }
