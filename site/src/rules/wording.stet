// English for places and for lists of things.
import unicode
import ./box { Axis, Corner, Place, Side, Spot }
import ./features { Feature }
import ./symmetry { Likeness }

// Puts "the" before a name, unless someone has typed an article of their own. Its words get
// one plain space between them, since pasted text can have gaps that would break a caption's line.
pub fn the(typed: Str) -> Text {
  words = unicode.words(typed)
  name = words.join(" ")
  has_article = words.size > 1 and words[0].lower_ascii() is "the" | "a" | "an"
  if has_article { name } else { "the {name}" }
}

pub fn listed(items: [Text]) -> Text {
  last = items.last() else return ""
  if items.size == 1 { last } else { "{items[..items.size - 1].join(", ")} and {last}" }
}

// Lists each phrase once, so that four screws don't read as "the screw, the screw, …".
pub fn listed_once(phrases: [Text]) -> Text {
  var distinct = List<Text>()
  for phrase in phrases {
    if not distinct.has(phrase) { distinct.push(phrase) }
  }

  listed(distinct)
}

pub fn names(features: [Feature]) -> Text {
  listed_once(features.map(feature => the(feature.name)))
}

// This is for the page's own words, which begin with an ASCII letter.
pub fn capitalized(words: Str) -> Text {
  first = words.first_bytes(1)
  "{first.upper_ascii()}{words.strip_prefix(first) else ""}"
}

pub fn corner_name(corner: Corner) -> Text {
  "{corner.side(:depth).label}, {corner.side(:height).label} and {corner.side(:width).label}"
}

pub fn spot_name(spot: Spot) -> Text {
  if spot == Spot { column: 1, row: 1 } { return "center" }
  "{["upper", "middle", "lower"][spot.row]} {["left", "center", "right"][spot.column]}"
}

pub const layer_names: List<Text> = ["front third", "middle third", "rear third"]

// A place inside is named as it would be seen from the front.
pub fn place_name(place: Place) -> Text {
  match place {
    :outside(side, spot) => "{side.label}, {spot_name(spot)}"
    :inside(cell) => "{layer_names[cell.back]}, {spot_name(Side.front.spot_of(cell))}"
  }
}

pub table pair_name(axis: Axis) -> Str {
  :depth  => "front and rear"
  :width  => "right and left sides"
  :height => "top and bottom"
}

pub table likeness_name(likeness: Likeness) -> Str {
  :mirrored  => "mirror images"
  :identical => "identical"
}

expect [the("lid"), the("the lid"), the("a"), the("anvil")]
  == ["the lid", "the lid", "the a", "the anvil"]

expect listed_once(["pin", "nut", "pin", "cam"]) == "pin, nut and cam"
expect capitalized("left side") == "Left side"
expect place_name(:outside(:top, Spot { column: 2, row: 0 })) == "top, upper right"
expect corner_name(:rear_top_left) == "rear, top and left side"
