// Keeps names tidy, and different enough for people to tell them apart.
import calls
import unicode
import ../share/texts { Name }

pub fn trimmed(name: Str, field: Str = "name") -> Name {
  Name.of(unicode.trim(name))
    else fail calls.invalid("Enter a name of up to 80 characters.", field: field)
}

// Trims the name, and refuses it if it's among `others`.
pub fn distinct(name: Str, others: [Text], field: Str = "name") -> Name {
  tidy = trimmed(name, field: field)
  if others.any(other => unicode.name_key(other) == unicode.name_key(tidy)) {
    fail calls.invalid("There's already one called “{tidy}”.", field: field)
  }

  tidy
}
