import ./helpers { inside, outside }

const middle = Plane { axis: :depth, level: 1 }

fn sample() -> FigureList {
  var figures = FigureList()
  figures.add(:perspective(:front_top_right))
  figures.add(:outside(:front))
  figures.add(:outside(:left))
  figures.add(:outside(:front))
  figures.add(:cutaway(middle))
  figures.add(:enlarged(:cut(middle), inside("pawl", 0, 0, 1).place))
  figures
}

test "a cutaway's parent is the first side that sees it edge on, and a repeat gets no number" {
  expect sample().all.map(it => (it.number, it.parent else 0))
    == [(1, 0), (2, 0), (3, 0), (4, 3), (5, 4)]
}

fn numbers_showing(feature: Feature) -> List<Int> { sample().showing(feature).map(it => it.number) }

test "a figure shows only what it faces" {
  expect numbers_showing(outside("dial", :front)) == [1, 2]
  expect numbers_showing(outside("vent", :left)) == [3]
  expect numbers_showing(outside("foot", :bottom)) == []
  expect numbers_showing(inside("pawl", 0, 0, 1)) == [4, 5]
  expect numbers_showing(inside("gear", 1, 0, 1)) == [4]
  expect numbers_showing(inside("cell", 0, 0, 0)) == []
}
