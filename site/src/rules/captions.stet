// Draft captions, in the style of a patent's "Brief Description of the Drawings".
import ./areas { area_letters }
import ./box { Side }
import ./features { Feature }
import ./figures { Figure, View }
import ./job { Job }
import ./lean { is_crowded }
import ./meanings { corner_words, is_home_of, opposite_of }
import ./plan { Omission, Plan }
import ./sides { Verdict }
import ./wording { capitalized, corner_name, listed_once, names, the }

pub fn title(view: View) -> Text {
  match view {
    :perspective(_) => "Perspective"
    :outside(side) => capitalized(side.label)
    :cutaway(_) => "Cutaway"
    :moved(_) => "Moved position"
    :enlarged(_, _) => "Enlarged detail"
  }
}

pub fn caption(job: Job, plan: Plan, figure: Figure) -> Text {
  // It begins with the figure's own number, and cites the figure that it's taken from.
  spec own = figure.number
  claim result.starts_with("FIG. {own} is ")
  claim if figure.parent is some(from) {
    match figure.view {
      :cutaway(_) => result.starts_with(
        "FIG. {own} is a sectional view taken along line {own}–{own} of FIG. {from},"
      )
      :moved(_) => result.starts_with("FIG. {own} is a view similar to FIG. {from},")
      :enlarged(_, _) => result.starts_with(
        "FIG. {own} is an enlarged view of area {area_letters(plan.figures, figure)} of FIG. {from},"
      )
      else => true
    }
  }

  // A perspective's names the three sides that it faces.
  claim if figure.view is :perspective(corner) {
    result.starts_with("FIG. {own} is a {corner_words(corner)} perspective view of ")
  }

  // The description may end with a title or a name that has a period of its own.
  described = description(job, plan, figure)
  period = if described.ends_with(".") { "" } else { "." }
  "FIG. {figure.number} is {described}{period}{broken_lines(job, plan, figure)}"
}

fn broken_lines(job: Job, plan: Plan, figure: Figure) -> Text {
  parts = plan.in_broken_lines(job.features.all, figure.view)
  if parts.is_empty() { "" } else { " The broken lines show {moves(parts)}." }
}

fn moves(parts: [Feature]) -> Text {
  listed_once(parts.filter_map(part => "{the(part.name)} {(try part.motion).moved}"))
}

fn description(job: Job, plan: Plan, figure: Figure) -> Text {
  claim if figure.parent is some(from) and figure.view is :cutaway(_) {
    result.starts_with(
      "a sectional view taken along line {figure.number}–{figure.number} of FIG. {from},"
    )
  }

  object = if job.title.is_blank() { "the invention" } else { the(job.title) }
  shown = job.features.all.filter(feature => figure.view.shows(feature))
  number = figure.number

  match figure.view {
    :perspective(corner) => "a {corner_name(corner)} perspective view of {object}"
    :outside(side) => {
      kind = if side.axis == :height { "plan" } else { "elevation" }
      "a {side.label} {kind} view of {object}{twin_clause(plan, side.opposite())}"
    }
    :cutaway(_) => "a sectional view taken along line {number}–{number} of {parent(figure)}, showing {names(shown)}"
    :moved(_) => "a view similar to {parent(figure)}, with {moves(shown)}"
    :enlarged(_, _) => {
      area = area_letters(plan.figures, figure)
      "an enlarged view of area {area} of {parent(figure)}, showing {names(shown)}"
    }
  }
}

fn parent(figure: Figure) -> Text {
  "FIG. {figure.parent else panic("a FigureList gives every cutaway and detail a parent")}"
}

fn twin_clause(plan: Plan, twin: Side) -> Text {
  omission = plan.omissions.first_where(it => it.side == twin) else return ""
  match omission.excuse {
    :twin(:mirrored) => ", the {twin.label} being a mirror image thereof"
    :twin(:identical) => ", the {twin.label} being identical thereto"
    :plain | :faced => ""
  }
}

// Explains a figure that someone might not expect to find in the list.
pub fn remark(job: Job, plan: Plan, figure: Figure) -> Text? {
  match figure.view {
    :perspective(_) if figure.number == 1 and job.corner is none => {
      twins = plan.omissions.filter(it => it.excuse is :twin(_)).map(it => the(it.side.label))
      if twins.is_empty() { return none }
      "Taken from this corner to show the features on {wording.listed(twins)}."
    }
    :outside(side) => why_drawn(side, plan.verdicts[Int(side)])
    :moved(surface) if plan.is_lean and is_crowded(job.features.all, surface) =>
      "Too crowded for broken lines."
    :enlarged(_, _) => {
      numerals = plan.sharers.filter(it => it.view == figure.view).map(it => "{it.numeral}")
      if numerals.is_empty() { return none }
      "It also stands for {wording.listed(numerals)}."
    }
    else => none
  }
}

fn why_drawn(side: Side, verdict: Verdict) -> Text? {
  match verdict {
    :needed(:has_features | :requested) => none
    :needed(:disputed) => "It doesn't match the {side.opposite().label}."
    :needed(:unfaced_twin) =>
      "It matches the {side.opposite().label}, but FIG. 1 doesn't show its features."
    :excused(_) => "It's only drawn to carry a section line."
  }
}

pub fn short_reason(plan: Plan, omission: Omission) -> Text {
  match omission.excuse {
    :plain => "Plain"
    :faced => "In FIG. {figure_showing(plan, omission.side)}"
    :twin(:mirrored) => "Mirrors {omission.side.opposite().name}"
    :twin(:identical) => "Same as {omission.side.opposite().name}"
  }
}

pub fn reason(plan: Plan, omission: Omission) -> Text {
  // A twin's reason cites the figure of its opposite side, and a dropped side's says where it is.
  claim if omission.excuse is :twin(_) {
    any figure in plan.figures.all {
      is_home_of(plan.figures, figure.view, :side(opposite_of(omission.side)))
        and result.ends_with(" FIG. {figure.number}.")
    }
  }

  claim if omission.excuse == :faced {
    any figure in plan.figures.all {
      is_home_of(plan.figures, figure.view, :side(omission.side))
        and result.ends_with(" FIG. {figure.number}.")
    }
  }

  side = omission.side
  match omission.excuse {
    :plain => "The {side.label} carries no features."
    :faced => "The {side.label} is shown in FIG. {figure_showing(plan, side)}."
    :twin(likeness) => {
      relation = if likeness == :mirrored { "a mirror image of" } else { "identical to" }
      "The {side.label} is {relation} the {side.opposite().label}, "
        + "and each of its features has a partner in FIG. {figure_showing(plan, side.opposite())}."
    }
  }
}

fn figure_showing(plan: Plan, side: Side) -> Int {
  plan.figures.home_of(:side(side))?.number
    else panic("a side that has features is drawn, or faced by a perspective")
}

// The whole list as plain text, to paste into a quote or a draft application.
pub fn as_text(job: Job, plan: Plan) -> Text {
  var lines: List<Text> = ["BRIEF DESCRIPTION OF THE DRAWINGS", ""]
  lines += plan.figures.all.map(figure => caption(job, plan, figure))
  if not plan.omissions.is_empty() {
    lines += ["", "VIEWS LEFT OUT", ""]
    lines += plan.omissions.map(omission => reason(plan, omission))
  }

  "{lines.join("\n")}\n"
}
