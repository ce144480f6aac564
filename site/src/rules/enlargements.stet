// Lets tiny parts that are alike share one enlarged view.
import ./features { Feature }
import ./figures { FigureList, View }
import ./looks { Look, describes, look_of }
import ./meanings { is_visible, shows_the_like }

// An enlarged view, with the looks of its tiny parts.
data Detail { view: View, looks: List<Look> }

spec fn is_tiny_with(look: Look, part: Feature) -> Bool { part.is_small and describes(look, part) }

spec fn is_true_to(features: [Feature], detail: Detail) -> Bool {
  (every look in detail.looks {
    any part in features { is_visible(part, detail.view) and is_tiny_with(look, part) }
  })
    and every part in features {
      if part.is_small and is_visible(part, detail.view) {
        any look in detail.looks { is_tiny_with(look, part) }
      }
    }
}

fn detail_of(view: View, features: [Feature]) -> Detail {
  claim result.view == view and is_true_to(features, result)

  Detail { view, looks: features.filter(it => it.is_small and view.shows(it)).map(look_of) }
}

pub fn without_repeats(views: [View], features: [Feature]) -> List<View> {
  claim every view in result { views.has(view) }

  // Each tiny part that was enlarged still is, or a part like it is.
  claim every view in views {
    every part in features {
      if part.is_small and is_visible(part, view) {
        any other in result { shows_the_like(features, other, part) }
      }
    }
  }

  // Each view that's left is the only one to show the like of some tiny part.
  claim every view in result {
    any part in features {
      part.is_small
        and is_visible(part, view)
        and every other in result { other == view or not shows_the_like(features, other, part) }
    }
  }

  details = views.map(view => detail_of(view, features))
  kept = drop_repeats(details)
  prove every detail in details { is_true_to(features, detail) }
  prove every detail in kept { is_true_to(features, detail) }
  prove every detail in kept {
    every look in detail.looks {
      every part in features {
        if is_tiny_with(look, part) { shows_the_like(features, detail.view, part) }
      }
    }
  }

  prove every detail in kept {
    every look: Look {
      every part in features {
        if is_tiny_with(look, part) and shows_the_like(features, detail.view, part) {
          detail.looks.has(look)
        }
      }
    }
  }

  prove every detail in details {
    every part in features {
      if part.is_small and is_visible(part, detail.view) {
        any other in kept { shows_the_like(features, other.view, part) }
      }
    }
  }

  prove every detail in kept {
    any part in features {
      part.is_small and is_visible(part, detail.view) and every other in kept {
        other.view == detail.view or not shows_the_like(features, other.view, part)
      }
    }
  }

  kept.map(detail => detail.view)
}

// Going from the last view to the first, this drops each whose tiny parts all have a like part in
// another that's still there.
fn drop_repeats(details: [Detail]) -> List<Detail> {
  claim every detail in result { details.has(detail) and not is_repeat(detail, result) }
  claim every detail in details {
    every look in detail.looks { result.any(other => other.looks.has(look)) }
  }

  var kept: List<Detail> = copy details
  for at in reverse 0..details.size {
    invariant every detail in kept { details.has(detail) }

    // A view that had to stay still has to once others have gone, so one pass is enough.
    invariant every later in at..kept.size { not is_repeat(kept[later], kept) }

    if is_repeat(kept[at], kept) { _ = kept.remove(at) }
  }

  kept
}

fn is_repeat(detail: Detail, among: [Detail]) -> Bool {
  detail.looks.all(look => among.any(other => other.view != detail.view and other.looks.has(look)))
}

// A tiny part whose own enlarged view was dropped, and the view that stands for it.
pub data Sharer { numeral: Int, view: View }

// They're in the order of their numerals. A part on a side that's left out had no view to drop.
pub fn sharers(figures: FigureList, features: [Feature]) -> List<Sharer> {
  enlarged = figures.all.filter(figure => figure.view is :enlarged(_, _))
  details = enlarged.map(figure => detail_of(figure.view, features))
  features.filter_map(feature => {
    if not feature.is_small or enlarged.any(figure => figure.view.shows(feature)) { return none }
    if feature.place is :outside(side, _) and not figures.has(:outside(side)) { return none }
    look = look_of(feature)
    at = try details.find_where(detail => detail.looks.has(look))
    Sharer { numeral: feature.numeral, view: enlarged[at].view }
  })
}
