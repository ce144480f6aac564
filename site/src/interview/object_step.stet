// The question of what the object is, and roughly what shape.
import ../desk
import ../rules/box { Axis }
import ../rules/examples
import ../rules/wording { capitalized }
import ../switching

pub view ObjectStep() {
  <label>
    "Name, as it should read in a caption"
    <input
      id="title"
      placeholder="e.g. folding stool"
      autocapitalize="none"
      autocomplete="off"
      value={desk.job.title}
      on.input={desk.change(job => job.title = value, field: "title")}
    />
  </label>
  <div class="proportions" role="group" aria-label="Rough proportions">
    for axis in [Axis.width, Axis.height, Axis.depth] {
      <label>
        {capitalized(axis.name)}
        <input
          type="range"
          min="4"
          max="10"
          value={desk.job.pair(axis).distance}
          on.input={desk.change(job => job.pair(axis).distance = value, field: axis.name)}
        />
      </label>
    }
  </div>
  <div class="examples">
    <button class.primary={examples.all().has(desk.job)} on.click={switching.start_blank()}>
      "Start with a bare box"
    </button>
    <p class="muted">"Or step through a worked example:"</p>
    <div class="row">
      for example in examples.all() key example.title {
        <button class="small" on.click={switching.open_example(example)}>
          {capitalized(example.title)}
        </button>
      }
    </div>
  </div>
}
