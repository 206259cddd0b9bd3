// Which interviews are waiting for a labeler. The server asks this for the count on a class's card
// and for sharing out, and the page asks it for an interview's stage, so that they can't disagree.

// One whose questions all have labels needs nobody, as when its labeler finished and then left. The
// questions are looked at last, since the server has to read them.
pub fn needs_labeler(is_handed_in: Bool, has_labeler: Bool, has_unlabeled: fn() -> Bool) -> Bool {
  is_handed_in and not has_labeler and has_unlabeled()
}
