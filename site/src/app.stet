import icons { Icon }
import site
import ./board/board { Board }
import ./interview/interview { Interview }
import ./results/disputes { Disputes }
import ./results/figure_list { Captions, LeftOut }

const config = site.Config { base: "./" }

view Page() {
  <div class="page">
    <header class="masthead">
      <h1><Icon name={icons.box}/>"Which Views to Draw"</h1>
    </header>
    <main>
      <Interview/>
      <div class="results">
        <Disputes/>
        <Board/>
        <Captions/>
        <LeftOut/>
      </div>
    </main>
  </div>
}
