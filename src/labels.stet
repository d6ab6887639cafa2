// What people type in to name or explain something in the workshop.

pub type Label = Text
  where not it.is_blank() and it.char_count() <= 200,
    "must have 1 to 200 characters, and not be blank"
