// Finished interviews, which show what the page does before someone has typed anything.
import ./box { Cell, Place, Side, Spot, Third }
import ./features { Feature, Features }
import ./job { Job, Pair }

fn on(side: Side, column: Third, row: Third) -> Place { :outside(side, Spot { column, row }) }

fn within(across: Third, down: Third, back: Third) -> Place { :inside(Cell { across, down, back }) }

pub fn all() -> List<Job> { [sharpener(), padlock(), camera()] }

pub fn sharpener() -> Job {
  Job {
    title: "electric pencil sharpener",
    depth: Pair { distance: 10 },
    width: Pair { distance: 7, likeness: :mirrored },
    height: Pair { distance: 8 },
    features: Features.of([
      Feature { name: "pencil opening", place: on(:front, 1, 0) },
      Feature { name: "shavings drawer", place: on(:front, 1, 2), shape: :wide, motion: :slides },
      Feature { name: "vent", place: on(:right, 2, 1), shape: :grille },
      Feature { name: "vent", place: on(:left, 0, 1), shape: :grille },
      Feature { name: "ready light", place: on(:top, 1, 2), shape: :square },
      Feature { name: "helical cutter", place: within(1, 0, 0), shape: :wide },
      Feature { name: "stop switch", place: within(1, 0, 1), shape: :square, is_small: true },
      Feature { name: "motor", place: within(1, 1, 2) },
    ]),
  }
}

pub fn padlock() -> Job {
  Job {
    title: "padlock",
    depth: Pair { distance: 5, likeness: :identical },
    width: Pair { distance: 10 },
    height: Pair { distance: 9 },
    features: Features.of([
      Feature { name: "grip", place: on(:front, 0, 1), shape: :grille },
      Feature { name: "grip", place: on(:rear, 0, 1), shape: :grille },
      Feature { name: "shackle", place: on(:top, 1, 1), shape: :wide, motion: :opens },
      Feature { name: "keyway", place: on(:bottom, 1, 1), shape: :wide, is_small: true },
      Feature { name: "locking cam", place: within(1, 0, 1), motion: :turns },
      Feature { name: "cylinder", place: within(1, 2, 1), shape: :tall },
      Feature { name: "spring", place: within(0, 1, 1), shape: :grille },
    ]),
  }
}

// Its sides are said to be mirror images, but the charging port has no partner.
pub fn camera() -> Job {
  Job {
    title: "instant camera",
    depth: Pair { distance: 6 },
    width: Pair { distance: 10, likeness: :mirrored },
    height: Pair { distance: 8 },
    features: Features.of([
      Feature { name: "lens", place: on(:front, 1, 1), motion: :slides },
      Feature { name: "flash", place: on(:front, 0, 0), shape: :wide },
      Feature { name: "film door", place: on(:rear, 1, 1), shape: :square, motion: :opens },
      Feature { name: "strap lug", place: on(:right, 1, 0), shape: :tall },
      Feature { name: "strap lug", place: on(:left, 1, 0), shape: :tall },
      Feature { name: "charging port", place: on(:left, 0, 2), shape: :wide, is_small: true },
      Feature { name: "film pack", place: within(1, 1, 2), shape: :square },
      Feature { name: "rollers", place: within(1, 0, 2), shape: :wide },
      Feature { name: "battery", place: within(0, 2, 0), shape: :tall },
    ]),
  }
}
