// The rows that the register saves. A form shows the message that follows each `where`.

// ## Processing steps

pub type StepNumber = distinct Int

pub type StepName = Text
  where not it.is_blank() and it.char_count() <= 60, "Enter a name of up to 60 characters."

pub type StepPurpose = Text where it.char_count() <= 200, "Keep this to 200 characters."

pub data Step { name: StepName, purpose: StepPurpose }
