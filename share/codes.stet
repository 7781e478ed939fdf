// The short names by which a team refers to things, in the app and in its own documents.

pub fn failure_code(number: Int) -> Text { "F{number}" }
