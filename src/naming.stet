// Keeps names tidy, and different enough for people to tell them apart.
import calls
import unicode
import ./state { Name }

// Returns the name without the spaces around it, and refuses one that's among `others`.
pub fn distinct(name: Str, others: [Text], field: Str = "name") -> Name {
  trimmed = Name.of(unicode.trim(name))
    else fail calls.invalid("Enter a name of up to 80 characters.", field: field)
  if others.any(other => unicode.name_key(other) == unicode.name_key(trimmed)) {
    fail calls.invalid("There's already one called “{trimmed}”.", field: field)
  }

  trimmed
}
