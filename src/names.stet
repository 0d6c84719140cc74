// The names of phones and activities.

const max_size = 64

// Names are printed in reports, so they can't hold spaces or anything that a terminal would act on.
pub type Name = Text where 1 <= it.size <= max_size and it.bytes.all(byte => byte is '!'..='~')

pub fn parse(bytes: [u8]) -> Name? { Name.of(try bytes.utf8()) }

expect parse("com.example.mail:sync") == "com.example.mail:sync"
expect parse("a".repeat(64)) is not none
expect parse(each("", "two words", "bell\u{7}", "café")) is none
expect parse("a".repeat(65)) is none
