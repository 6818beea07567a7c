// Parses a line into a command. README.md lists them.
import ./units { Name }

pub type Command = select(serial: Name, recipe: Name)

pub fn parse(line: [u8]) -> Command? {
  match (try line.utf8()).words().list() {
    ["SELECT", serial, recipe] => :select(try Name.of(serial), try Name.of(recipe))
    else => none
  }
}
