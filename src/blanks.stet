// Titles and names in which nothing can be seen. Their types allow those, since some are already
// saved. The messages are those that a form gives for an empty field.
import calls
import ../share/pairs { is_blank }

// A form that edits just one text has no `field` to name.
pub fn check_title(title: Str, field: Str? = none) {
  if is_blank(title) {
    fail calls.invalid("Enter a title of up to 120 characters.", field: field)
  }
}

pub fn check_name(name: Str, field: Str? = none) {
  if is_blank(name) {
    fail calls.invalid("Enter a name of up to 100 characters.", field: field)
  }
}
