// Parses a line into a command. README.md lists them.
import ./units { Name }

pub type Command =
  | station(name: Name)
  | select(serial: Name, recipe: Name)
  | reassign(recipe: Name)
  | position(bolt: Int)
  | trigger
  | loosen
  | retighten
  | release
  | hold(serial: Name, reason: Name)
  | resume(serial: Name, reason: Name, hold: Name?)
  | scrap(serial: Name, reason: Name)
  | query(Query)

pub type Query =
  | recipes
  | parts(after: Name?)
  | holds(after: Name?)
  | report(serial: Name)
  | history(serial: Name, after: Int)
  | curve(serial: Name, bolt: Int, attempt: Int?)

pub fn parse(line: [u8]) -> Command? {
  match (try line.utf8()).words().list() {
    ["STATION", name] => :station(try Name.of(name))
    ["SELECT", serial, recipe] => :select(try Name.of(serial), try Name.of(recipe))
    ["REASSIGN", recipe] => :reassign(try Name.of(recipe))
    ["POSITION", bolt] => :position(try number(bolt))
    ["TRIGGER"] => :trigger
    ["LOOSEN"] => :loosen
    ["RETIGHTEN"] => :retighten
    ["RELEASE"] => :release
    ["HOLD", serial, reason] => :hold(try Name.of(serial), try Name.of(reason))
    ["RESUME", serial, reason] => :resume(try Name.of(serial), try Name.of(reason), none)
    ["RESUME", serial, reason, hold] =>
      :resume(try Name.of(serial), try Name.of(reason), try Name.of(hold))
    ["SCRAP", serial, reason] => :scrap(try Name.of(serial), try Name.of(reason))
    ["RECIPES"] => :query(:recipes)
    ["PARTS"] => :query(:parts(none))
    ["PARTS", after] => :query(:parts(try Name.of(after)))
    ["HOLDS"] => :query(:holds(none))
    ["HOLDS", after] => :query(:holds(try Name.of(after)))
    ["REPORT", serial] => :query(:report(try Name.of(serial)))
    ["HISTORY", serial] => :query(:history(try Name.of(serial), 0))
    ["HISTORY", serial, after] => :query(:history(try Name.of(serial), try number(after)))
    ["CURVE", serial, bolt] => :query(:curve(try Name.of(serial), try number(bolt), none))
    ["CURVE", serial, bolt, attempt] =>
      :query(:curve(try Name.of(serial), try number(bolt), try number(attempt)))
    else => none
  }
}

fn number(word: Str) -> Int? { word.parse_digits(10) }
