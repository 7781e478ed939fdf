// The short names by which a team refers to things, in the app and in its own documents.
// Signed worksheets have them, so read src/worksheet_columns.stet before changing one.

pub fn failure_code(number: Int) -> Text { "F{number}" }

pub fn baseline_code(number: Int) -> Text { "B{number}" }

// Each failure's safeguards are numbered from 1.
pub data SafeguardId { failure: Int, number: Int }

pub fn SafeguardId.code(self) -> Text { "S{@failure}.{@number}" }

pub fn SafeguardId.key(self, review_id: Str) -> (Text, Int, Int) { (review_id, @failure, @number) }

// Says just how a safeguard and its failure's wording stood when someone looked at them.
pub data Revisions { failure: Int, safeguard: Int }

// Says just how a failure, its ratings, its safeguards and the limit stood when a lead looked.
pub data Grounds { change_count: Int, limit_revision: Int }
