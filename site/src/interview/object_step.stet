// The question of what the object is, roughly what shape, and which corner shows it best.
import ../desk
import ../rules/box { Axis, Corner }
import ../rules/examples
import ../rules/wording { capitalized, corner_name }
import ../switching

pub view ObjectStep() {
  <label>
    "Name, as it should read in a caption"
    <input
      id="title"
      placeholder="e.g. folding stool"
      autocapitalize="none"
      autocomplete="off"
      value={desk.job.title}
      on.input={desk.change(job => job.title = value, field: "title")}
    />
  </label>
  <div class="proportions" role="group" aria-label="Rough proportions">
    for axis in [Axis.width, Axis.height, Axis.depth] {
      <label>
        {capitalized(axis.name)}
        <input
          type="range"
          min="4"
          max="10"
          value={desk.job.pair(axis).distance}
          on.input={desk.change(job => job.pair(axis).distance = value, field: axis.name)}
        />
      </label>
    }
  </div>
  <label>
    "FIG. 1 is taken from"
    <select value={desk.job.corner} on.change={desk.change(job => job.corner = value)}>
      <option value="">"Automatic"</option>
      for corner in Corner.all {
        <option value={corner.name}>{capitalized(corner_name(corner))}</option>
      }
    </select>
  </label>
  <div class="examples">
    <button class.primary={examples.all().has(desk.job)} on.click={switching.start_blank()}>
      "Start with a bare box"
    </button>
    <p class="muted">"Or step through a worked example:"</p>
    <div class="row">
      for example in examples.all() key example.title {
        <button class="small" on.click={switching.open_example(example)}>
          {capitalized(example.title)}
        </button>
      }
    </div>
  </div>
}
