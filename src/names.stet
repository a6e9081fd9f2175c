// The short names by which the API refers to members, vehicles, seats and skills.

// Names have one spelling, so that "Driver" can't be taken for a different skill than "driver".
pub type Name = Text where is_name(it), "must be 1 to 32 lower-case letters, digits, _ or -"

fn is_name(text: Str) -> Bool {
  1 <= text.size <= 32 and text.bytes.all(byte => byte is 'a'..='z' | '0'..='9' | '_' | '-')
}

pub fn are_different(names: [Name]) -> Bool { Set.of(names).size == names.size }

expect is_name("engine-1") and is_name("breathing_apparatus")
expect not is_name("") and not is_name("Driver") and not is_name("a b")
