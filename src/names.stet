// The names of regions, record types, fields and reports. They're known in every region.

// A region's name is also its folder's, so there are no capitals for a file system to confuse. Nor
// are there dots, which separate a type from its field in a report.
pub type Name = Text where is_name(it), "must be 1 to 64 small letters, digits, _ or -"

pub type Region = Name

pub fn is_name(text: Str) -> Bool {
  1 <= text.size <= 64 and text.bytes.all(byte => byte is 'a'..='z' | '0'..='9' | '_' | '-')
}

// Ids are known in every region too. Each can be written in a URL as it is.
pub type RecordId = Text
  where is_id(it), "must be 1 to 100 letters, digits, dots, _ or -, and not begin with a dot"

fn is_id(text: Str) -> Bool {
  1 <= text.size <= 100
    and not text.starts_with(".")
    and text.bytes.all(byte => byte is 'a'..='z' | 'A'..='Z' | '0'..='9' | '_' | '-' | '.')
}

expect is_id("B-2027.001") and not is_id(each("", "..", "a/b", "a b"))
expect is_name("eu-west_1")
expect not is_name(each("", "DE", "batch.cost", "..", "a/b", "ä"))
expect is_name("a".repeat(64)) and not is_name("a".repeat(65))
