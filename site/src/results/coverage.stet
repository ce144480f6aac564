// A table of reference numerals, with the figures in which each feature can be seen.
import fields { Fields }
import extra/data_table
import ../desk
import ../rules/features { Feature }
import ../rules/wording { capitalized, place_name }

pub data Line { numeral: Int, name: Text, place: Text, figures: Text }
pub Line is Fields

fn line_for(feature: Feature) -> Line {
  place = place_name(feature.place)
  numbers = desk.plan.figures.showing(feature).map(figure => "{figure.number}")
  Line {
    numeral: feature.numeral,
    name: feature.name,
    place: if feature.is_hidden() { "Inside, {place}" } else { capitalized(place) },
    figures: "{if numbers.size == 1 { "FIG." } else { "FIGS." }} {numbers.join(", ")}",
  }
}

pub view Coverage() {
  // All the rows are on one page of the table, since no other would be printed.
  var query = data_table.Query { page_size: 0xffff_ffff }
  live columns = [
    data_table.column("name", "Feature", cell_class: "wrap"),
    data_table.column("numeral", "Numeral"),
    data_table.column("place", "Where", cell_class: "wrap"),
    data_table.column("figures", "Visible in", sortable: false),
  ]
  live lines = desk.job.features.all.map(feature => line_for(feature))
  live table = data_table.table(
    @lines,
    line => "{line.numeral}",
    @columns,
    @query,
    default_sort: "numeral",
    on.query: @query = value,
  )

  <section aria-labelledby="coverage-title">
    <header><h2 id="coverage-title">"Where each feature is shown"</h2></header>
    <data_table.Table
      table={@table}
      label="Features"
      empty="No features have been added yet."
      class="coverage"
    />
  </section>
}
