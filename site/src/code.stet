// A design as one line of text, such as "SAM-PUMA--GARDEN-…", in which a bare vine is left empty.
import ./design { Design }
import ./hand
import ./name { Name }

pub fn encode(design: Design) -> Text {
  "{design.name}-" + design.planted.map(word => word else "").join("-")
}

// Anyone can edit such a line, so each word has to be planted as the player would plant it.
pub fn decode(line: Str) -> Design? {
  parts = line.split('-').list()
  if parts.size != 1 + hand.vine_count { return none }
  var design = Design(try Name.of(parts[0]))
  for vine, word in parts[1..] {
    if not word.is_empty() and not design.plant(vine, word) { return none }
  }

  design
}
