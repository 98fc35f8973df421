// Everything beside the picture.
import widgets/tabs
import ./controls { PullControls }
import ./game { Step }
import ./navigation
import ./notebook { Notebook }
import ./rebuild_panel { RebuildPanel }

pub view Panel() {
  <div class="panel">
    <section class="task">
      <h2>{game.castle.name}</h2>
      <tabs.Tabs
        id="steps"
        aria-label="Steps"
        items={Step.all}
        selected={game.step}
        on.select={navigation.go_to_step(value)}
      >
        view label(step) { {step.label} }
      </tabs.Tabs>
      <tabs.Panel id="steps" class="step">
        match game.step {
          :measure => <p>
            "The mice have hidden their tackle behind the cereal box. Pull a cord, clamp others with the pegs, and see how far everything moves."
          </p>
          :rebuild => <RebuildPanel/>
        }
      </tabs.Panel>
    </section>
    <PullControls/>
    <Notebook/>
  </div>
}
