// The name of a truck or a lane. Gates may spell one plate in several ways, so a name keeps only
// its letters, in upper case, and its digits. That also makes it safe as a file's name.
pub type Name { spelling: Text }

pub Name is Shown {
  fn text(self) -> Text { @spelling }
}

pub Name is FromText {
  misfit = "must be letters and digits, with any spaces or hyphens"

  fn read(text: Str) -> Name? {
    spelling = text.replace(" ", "").replace("-", "").upper_ascii()
    if spelling.is_empty() { return none }
    if not spelling.bytes.all(byte => byte is 'A'..='Z' | '0'..='9') { return none }
    Name { spelling }
  }
}

test "spellings of one plate are one name" {
  expect Name.read(each("AB123", "ab-123", " Ab 123 "))?.text() == "AB123"
}

test "other text isn't a name" {
  expect Name.read(each("", " - ", "../A", "A.lane", "A\n", "Ü1")) is none
}
