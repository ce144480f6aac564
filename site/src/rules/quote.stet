// What the figures cost, at the illustrator's own rates.
import json { Json }
import ./figures { Figure, FigureList, View }

pub type Money = Decimal(2)

// The upper limit only keeps a total from overflowing.
pub type Rate = Money where 0 <= it <= 1_000_000_000, "Enter a price from 0 to 1,000,000,000."

pub table Kind | one: Str          | many: Str {
  outside      | "outside view"    | "outside views"
  cutaway      | "cutaway"         | "cutaways"
  moved        | "moved position"  | "moved positions"
  enlarged     | "enlarged detail" | "enlarged details"
}

// The defaults are samples, and not anyone's real prices.
pub data Rates { outside: Rate = 40, cutaway: Rate = 65, moved: Rate = 35, enlarged: Rate = 30 }
pub Rates is Json

pub fn Rates.per(self, kind: Kind) -> edit Rate {
  match kind {
    :outside => @outside
    :cutaway => @cutaway
    :moved => @moved
    :enlarged => @enlarged
  }
}

fn kind_of(view: View) -> Kind {
  match view {
    :perspective(_) | :outside(_) => :outside
    :cutaway(_) => :cutaway
    :moved(_) => :moved
    :enlarged(_, _) => :enlarged
  }
}

// This uses neither `kind_of` nor `Rates.per`, so that a slip there can't change it too.
pub spec fn cents_for(view: View, rates: Rates) -> Int {
  match view {
    :perspective(_) | :outside(_) => rates.outside.units
    :cutaway(_) => rates.cutaway.units
    :moved(_) => rates.moved.units
    :enlarged(_, _) => rates.enlarged.units
  }
}

pub fn count_of(figures: FigureList, kind: Kind) -> Int {
  figures.all.count(figure => kind_of(figure.view) == kind)
}

pub fn subtotal(figures: FigureList, rates: Rates, kind: Kind) -> Money {
  rates.per(kind) * count_of(figures, kind)
}

pub fn total(figures: FigureList, rates: Rates) -> Money {
  // Each figure is charged once, at the rate for its kind, and nothing else is.
  claim result.units == figures.all.sum(figure => cents_for(figure.view, rates))

  proof kinds_add_up(figures.all, rates)
  Kind.all.sum(kind => subtotal(figures, rates, kind))
}

proof fn kinds_add_up(figures: [Figure], rates: Rates) {
  claim figures.sum(figure => cents_for(figure.view, rates))
    == rates.outside.units * figures.count(figure => kind_of(figure.view) == :outside)
      + rates.cutaway.units * figures.count(figure => kind_of(figure.view) == :cutaway)
      + rates.moved.units * figures.count(figure => kind_of(figure.view) == :moved)
      + rates.enlarged.units * figures.count(figure => kind_of(figure.view) == :enlarged)

  if figures.size > 0 { kinds_add_up(figures[..figures.size - 1], rates) }
}
