// Everything beside the picture.
import icons { Icon }
import widgets/dialog
import widgets/tabs
import ./controls { PullControls }
import ./deliver_panel { DeliverPanel }
import ./game { Step }
import ./navigation
import ./notebook { Notebook }
import ./rebuild_panel { RebuildPanel }

pub view Panel() {
  var shows_hint = false

  <div class="panel">
    <section class="task">
      <header>
        <h2>{game.castle.name}</h2>
        <button
          class="ghost small"
          aria-expanded={@shows_hint}
          on.click={@shows_hint = not @shows_hint}
        >
          <Icon name={icons.lightbulb}/>"Hint"
        </button>
      </header>
      if @shows_hint { <Hint on.done={@shows_hint = false}/> }
      <tabs.Tabs
        id="steps"
        aria-label="Steps"
        items={Step.all}
        selected={game.step}
        disabled={if game.progress.is_accepted { [] } else { [Int(Step.deliver)] }}
        on.select={navigation.go_to_step(value)}
      >
        view label(step) { {step.label} }
      </tabs.Tabs>
      <tabs.Panel id="steps" class="step">
        match game.step {
          :measure => <MeasurePanel/>
          :rebuild => <RebuildPanel/>
          :deliver => <DeliverPanel/>
        }
      </tabs.Panel>
    </section>
    <PullControls/>
    <Notebook/>
  </div>
}

view MeasurePanel() {
  if game.progress.is_box_open() {
    <p>"The box is open. Pull the cords to see the mice's tackle at work."</p>
  } else {
    <p>
      "The mice have hidden their tackle behind the cereal box. Pull a cord, clamp others with the pegs, and work out what's in there from how far everything moves."
    </p>
  }
  <div class="row">
    <button
      class="end"
      class.primary={game.progress.notebook.size > 1}
      on.click={navigation.go_to_step(:rebuild)}
    >
      "Go to the pegboard"
    </button>
  </div>
}

view Hint(on.done) {
  action ask_to_peek() {
    skip if running

    if await dialog.confirm(
      "Peek behind the cereal box?",
      detail: "You'll see the answer, and the mice will keep one of their three cheeses.",
      accept: "Peek",
    ) {
      navigation.go_to_step(:measure)
      game.peek()
      await on.done()
    }
  }

  <p class="hint">
    "{game.castle.hint} "
    if not game.progress.is_box_open() {
      <button class="link" on.click={ask_to_peek()}>"Peek behind the box"</button>
    }
  </p>
}
