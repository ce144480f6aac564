// The letters that name the enlarged areas, since a number could be taken for a part's numeral.
import ./figures { Figure, FigureList }

// Areas are lettered in figure order, through the whole job.
pub fn area_letters(figures: FigureList, figure: Figure) -> Text {
  letters(figures.all[..figure.number - 1].count(earlier => earlier.view is :enlarged(_, _)))
}

// Counts from 0, as A to Z, and then AA, AB and so on.
fn letters(index: Size) -> Text {
  claim position_of(result.bytes) == index + 1
  claim every letter in result.bytes { letter is 'A'..='Z' }

  var name = if index < 26 { "" } else { letters(index / 26 - 1) }
  name.push('A' + u8(index % 26))
  name
}

spec fn position_of(name: [u8]) -> Int {
  last = name.last() else return 0
  26 * position_of(name[..name.size - 1]) + Int(last) - 'A' + 1
}

pub proof fn each_area_has_its_own_letters(figures: FigureList, earlier: Figure, later: Figure) {
  require figures.all.has(earlier) and figures.all.has(later) and earlier.number < later.number
  require earlier.view is :enlarged(_, _)

  claim area_letters(figures, earlier) != area_letters(figures, later)
}

test letters {
  0   => "A"
  25  => "Z"
  26  => "AA"
  27  => "AB"
  51  => "AZ"
  52  => "BA"
  701 => "ZZ"
  702 => "AAA"
}
