// Whether a question ended a story, and what the instructor says about that.

// What a question did to the story that it was asked after.
pub type Verdict = ended | not_ended

// It's empty if there's none.
pub type Comment = Text where it.char_count() <= 500, "Enter a comment of up to 500 characters."

// What the instructor fills in.
pub data Decision { verdict: Verdict, comment: Comment = "" }

// It has lapsed if its two pairs have changed, or been parted, since it was made.
pub data Ruling { decision: Decision, has_lapsed: Bool }
