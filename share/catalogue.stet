// How a work is described. A form shows the message that follows each `where`.

pub type Title = Text
  where not it.is_blank() and it.char_count() <= 100, "Enter a title of up to 100 characters."

pub type CatalogueNumber = Text
  where not it.is_blank() and it.char_count() <= 30, "Enter a number of up to 30 characters."

pub type Line = Text where it.char_count() <= 100, "Keep this to 100 characters."
pub type Paragraphs = Text where it.char_count() <= 2_000, "Keep this to 2,000 characters."

pub table Material | label: Str {
  textile          | "Textile"
  beadwork         | "Beadwork"
  leather          | "Leather"
  ivory            | "Ivory"
  wood             | "Wood"
  paper            | "Paper"
  metal            | "Metal"
  other            | "Other"
}

pub data Details {
  title: Title,
  number: CatalogueNumber,
  material: Material = :textile,
  made: Line = "",
  returned_from: Line = "",
  about: Paragraphs = "",
}

// What screens and mail call a work. Many share a title, but no two share a number.
pub fn Details.name(self) -> Text { "{@title} ({@number})" }
