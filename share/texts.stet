// The texts that people type, which both the page's forms and the saved rows use. A form shows the
// message that follows each `where`.

pub type Name = Text
  where not it.is_blank() and it.char_count() <= 80, "Enter a name of up to 80 characters."

pub type Reason = Text where it.char_count() <= 300, "Keep the reason to 300 characters."
