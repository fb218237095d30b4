// What a poll is about. A form shows the message that follows each `where`.

pub type Subject = Text
  where not it.is_blank() and it.char_count() <= 120, "Enter a subject of up to 120 characters."

pub type Place = Text where it.char_count() <= 200, "Keep the place to 200 characters."
pub type Note = Text where it.char_count() <= 2_000, "Keep the note to 2,000 characters."

pub data Topic { subject: Subject, place: Place = "", note: Note = "" }

// The page's version, so that a field that's saved later isn't sent or set by accident.
pub data Details { subject: Subject, place: Place = "", note: Note = "" }

pub fn Topic.details(self) -> Details { Details { subject: @subject, place: @place, note: @note } }
pub fn Details.topic(self) -> Topic { Topic { subject: @subject, place: @place, note: @note } }
