// Parses a line into a command. README.md lists them.
import ./units { Name }

pub type Command =
  | select(serial: Name, recipe: Name)
  | position(bolt: Int)
  | trigger
  | loosen
  | release

pub fn parse(line: [u8]) -> Command? {
  match (try line.utf8()).words().list() {
    ["SELECT", serial, recipe] => :select(try Name.of(serial), try Name.of(recipe))
    ["POSITION", bolt] => :position(try bolt.parse_digits(10))
    ["TRIGGER"] => :trigger
    ["LOOSEN"] => :loosen
    ["RELEASE"] => :release
    else => none
  }
}
