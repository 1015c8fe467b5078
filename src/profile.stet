// What a member says about their languages.

// A tag for one variety of a language, such as "quz" or "es-pe". Tags are compared exactly, so each
// has only one spelling.
pub type Variety = Text where is_tag(it), "must be a lower-case tag, such as quz or es-pe"

const max_tag_size = 35

fn is_tag(text: Str) -> Bool {
  1 <= text.size <= max_tag_size
    and text[0] is 'a'..='z'
    and text[text.size - 1] != '-'
    and text.bytes.all(byte => byte is 'a'..='z' | '0'..='9' | '-')
}

pub type Varieties = List<Variety> where it.size <= 20, "can't list more than 20 varieties"

// `understands` starts with the variety that the member likes best.
pub data Profile { understands: Varieties = [], is_volunteer: Bool = false }

expect ["quz", "es-pe", "es-419"].all(tag => is_tag(tag))
expect not ["", "QUZ", "es-", "-es", "es pe", "ñ"].any(tag => is_tag(tag))
expect is_tag("a".repeat(35)) and not is_tag("a".repeat(36))
