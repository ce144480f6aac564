// The kinds of figure, what each of them shows, and how they're numbered.
import ./box { Corner, Place, Plane, Side }
import ./cuts
import ./features { Feature }
import ./meanings { is_home_of, is_visible, suits_as_parent }

// Something that's seen square on.
pub type Surface = side(Side) | cut(Plane)

pub type View =
  | perspective(Corner)
  | outside(Side)
  | cutaway(Plane)
  | moved(Surface)
  | enlarged(Surface, Place)

// `parent` is the number of the figure that this one is taken from.
pub data Figure { key number: Int, view: View, parent: Int? }

pub fn Surface.view(self) -> View {
  match self {
    :side(side) => :outside(side)
    :cut(plane) => :cutaway(plane)
  }
}

// A cut is seen from the near side of its axis.
pub fn Surface.seen_from(self) -> Side {
  match self {
    :side(side) => side
    :cut(plane) => plane.axis.near()
  }
}

pub fn Surface.has(self, feature: Feature) -> Bool {
  match self {
    :side(side) => feature.place.is_on(side)
    :cut(plane) => cuts.exposes(plane, feature)
  }
}

pub fn View.surface(self) -> Surface? {
  match self {
    :perspective(_) => none
    :outside(side) => Surface.side(side)
    :cutaway(plane) => Surface.cut(plane)
    :moved(surface) | :enlarged(surface, _) => surface
  }
}

pub fn View.shows(self, feature: Feature) -> Bool {
  claim result == is_visible(feature, self)

  // Nothing is seen through a wall.
  claim if feature.is_hidden() and self is :perspective(_) | :outside(_) { not result }

  match self {
    :perspective(corner) => feature.place is :outside(side, _) and corner.faces(side)
    :outside(side) => feature.place.is_on(side)
    :cutaway(plane) => cuts.exposes(plane, feature)
    :moved(surface) => surface.has(feature)
    :enlarged(surface, place) => surface.has(feature) and feature.place == place
  }
}

pub fn View.can_be_taken_from(self, parent: View) -> Bool {
  claim result == suits_as_parent(parent, self)

  match self {
    :perspective(_) | :outside(_) => false
    :cutaway(plane) => parent is :outside(side) and plane.crosses(side)
    :moved(surface) | :enlarged(surface, _) => parent == surface.view()
  }
}

pub spec fn needs_parent(view: View) -> Bool { view is :cutaway(_) | :moved(_) | :enlarged(_, _) }

// Whether the figure names an earlier one that it can be taken from.
pub spec fn has_parent(figures: [Figure], figure: Figure) -> Bool {
  figure.parent is some(number)
    and 1 <= number < figure.number
    and number <= figures.size
    and suits_as_parent(figures[number - 1].view, figure.view)
}

// Figures can only be added by `add`, which numbers them and finds their parents.
pub type FigureList { pub readonly all: List<Figure> = [] }
  claim every i in 0..@all.size { @all[i].number == i + 1 }
  claim every figure in @all {
    if needs_parent(figure.view) { has_parent(@all, figure) }
  }
  // Nobody is quoted twice for the same drawing.
  claim every later in 0..@all.size {
    every earlier in 0..later { @all[earlier].view != @all[later].view }
  }

pub fn FigureList.new() -> FigureList { FigureList {} }

pub fn FigureList.has(self, view: View) -> Bool { @all.any(figure => figure.view == view) }

// Does nothing if the view already has a figure.
pub fn FigureList.add(edit self, view: View) {
  proved require if needs_parent(view) {
    any figure in @all { view.can_be_taken_from(figure.view) }
  }

  claim every other: View { @has(other) == (other == view or old @has(other)) }

  if @has(view) { return }
  parent = @all.find_where(figure => view.can_be_taken_from(figure.view)).map(at => at + 1)
  @all.push(Figure { number: @all.size + 1, view, parent })
}

// The figure of a side or a cut or, for a side that has none, the perspective that faces it.
pub fn FigureList.home_of(self, surface: Surface) -> Figure? {
  claim if result is some(figure) { @all.has(figure) and is_home_of(self, figure.view, surface) }
  claim (result is none) == every figure in @all { not is_home_of(self, figure.view, surface) }

  if @all.first_where(figure => figure.view == surface.view()) is some(own) { return own }
  :side(side) = surface else return none
  @all.first_where(figure => figure.view is :perspective(corner) and corner.faces(side))
}

pub fn FigureList.showing(self, feature: Feature) -> List<Figure> {
  @all.filter(figure => figure.view.shows(feature))
}
