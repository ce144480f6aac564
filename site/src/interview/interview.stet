// The questions, one step at a time.
import icons { Icon }
import widgets/tabs
import ../board/turntable
import ./drafts { Draft }
import ./feature_steps { InsideStep, SidesStep }
import ./matches_step { MatchesStep }
import ./motion_step { MotionStep }
import ./object_step { ObjectStep }

pub table Step | label: Str | question: Str {
  object       | "Object"   | "What are you drawing?"
  sides        | "Sides"    | "Which sides carry features?"
  matches      | "Matches"  | "Which sides match?"
  inside       | "Inside"   | "What's hidden inside?"
  motion       | "Motion"   | "What moves?"
}

table hint(step: Step) -> Str {
  :object  => "Answer five questions, and see how many patent figures it will take."
  :sides   => "Go round the box, and add what has to be seen."
  :matches => "Mirror images are like a pair of gloves. Identical sides look the same as you face each."
  :inside  => "Parts that lie in one plane can share a cutaway."
  :motion  => "A view is drawn again, with its moving parts in their other position."
}

var current = Step.object

// `on.finish` hears the button at the end of the last step.
pub view Interview(on.finish) {
  <section class="interview" id="interview" aria-label="Interview">
    <tabs.Tabs
      id="steps"
      aria-label="Steps"
      items={Step.all}
      selected={@current}
      on.select={@current = value}
    >
      view label(step) { {step.label} }
    </tabs.Tabs>
    <tabs.Panel id="steps" class="step">
      <hgroup><h2>{@current.question}</h2><p>{hint(@current)}</p></hgroup>
      match @current {
        :object => <ObjectStep/>
        :sides => <SidesStep/>
        :matches => <MatchesStep/>
        :inside => <InsideStep/>
        :motion => <MotionStep/>
      }
    </tabs.Panel>
    <footer>
      if Step.all.get(Int(@current) - 1) is some(previous) {
        <button class="ghost" on.click={go_to(previous)}>
          <Icon name={icons.arrow_left}/>"Back"
        </button>
      }
      if Step.all.get(Int(@current) + 1) is some(next) {
        <button class="end" on.click={go_to(next)}>"Next"<Icon name={icons.arrow_right}/></button>
      } else {
        <button class="primary end" on.click={on.finish()}>"See the figure list"</button>
      }
    </footer>
  </section>
}

pub fn go_to(step: Step) {
  @current = step
  Window.focus_match("#interview [role=tab]", Int(step))
}

// Shows the list that has this draft's form, and focuses that.
pub fn return_to(draft: Draft) {
  place = draft.feature.place
  @current = if place is :inside(_) { :inside } else { :sides }
  if place is :outside(side, _) { feature_steps.go_to_side(side) }
  Window.focus(draft.form.field_id())
}

// Nothing that was half done for the last job is carried into the next.
pub fn start_over() {
  @current = :object
  drafts.clear()
  turntable.let_go()
}
