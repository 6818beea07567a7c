// Quantities and names. Each one's range is part of its type, so it's checked where it's read.

pub type NewtonMeters = Decimal(2)

// The wrench's sensor reads no higher than this.
pub const full_scale: NewtonMeters = 10_000

pub type Torque = NewtonMeters where 0 <= it <= full_scale
pub type Degrees = Int where 0 <= it <= 36_000  // A recipe may ask for up to a hundred turns.

// The name of a recipe or a station, or a part's serial number.
pub type Name = Text
  where is_name(it), "must be 1 to 64 letters, digits, dots, dashes or underscores"

fn is_name(text: Str) -> Bool {
  1 <= text.size <= 64
    and text.bytes.all(c => c is 'a'..='z' | 'A'..='Z' | '0'..='9' | '.' | '-' | '_')
}
