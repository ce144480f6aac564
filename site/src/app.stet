import icons { Icon }
import site
import widgets/dialog
import widgets/shortcuts { Command }
import widgets/toasts
import widgets/tooltips
import ./board/board { Board }
import ./desk
import ./interview/interview { Interview }
import ./results/coverage { Coverage }
import ./results/disputes { Disputes }
import ./results/estimate { Estimate }
import ./results/figure_list { Captions, LeftOut }
import ./results/printer { BrowserPrinter, Printer }
import ./results/unfinished { Unfinished }
import ./set_choice { SetChoice }
import ./toolbar { Toolbar }

with Printer = BrowserPrinter {}

const config = site.Config { base: "./" }

type Shortcut = undo | redo

const commands = [
  Command { id: Shortcut.undo, label: "Undo", keys: "mod+z" },
  Command { id: Shortcut.redo, label: "Redo", keys: "mod+shift+z" },
]

fn run(shortcut: Shortcut) {
  match shortcut {
    :undo => desk.step_back()
    :redo => desk.step_forward()
  }
}

view Page() {
  var listener = shortcuts.Listener()

  <div class="page" on.keydown={if @listener.press(event, commands) is some(id) { run(id) }}>
    <header class="masthead">
      <h1><Icon name={icons.box}/>"Which Views to Draw"</h1>
      <SetChoice/>
      <Toolbar/>
    </header>
    <main>
      <Interview on.finish={unfinished.scroll_to_figure_list()}/>
      <div class="results">
        if desk.is_unreadable {
          <p class="alert warning" role="alert">
            "The job that this browser kept couldn't be read, so this is an example. "
            "If you saved yours as a file, open that."
          </p>
        }
        <Disputes/>
        <Board/>
        <Unfinished/>
        <Captions/>
        <LeftOut/>
        <Coverage/>
        <Estimate/>
      </div>
    </main>
    <dialog.ConfirmDialog/>
    <toasts.ToastList/>
    <tooltips.Tooltips/>
  </div>
}
