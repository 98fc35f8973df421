// Buttons that do what dragging a handle does.
import ./animation
import ./game
import ./pulling
import ./rules/rigging { Part }
import ./rules/tackle { Notches, travel }
import ./rules/wording

var distance: Notches = 4
var is_letting_out = false

pub fn pull(handle: Part) {
  animation.rewind()
  pulling.pull(handle, if @is_letting_out { -@distance } else { @distance })
}

pub view PullControls() {
  <section class="controls" aria-label="Pull a cord">
    <div class="row">
      <div class="segmented" role="group" aria-label="Direction">
        <button aria-pressed={not @is_letting_out} on.click={@is_letting_out = false}>
          "↓ Down"
        </button>
        <button aria-pressed={@is_letting_out} on.click={@is_letting_out = true}>"↑ Up"</button>
      </div>
      <div class="segmented" role="group" aria-label="Distance">
        for choice in 1..=travel {
          <button
            aria-label={choice.with_noun("notch", "notches")}
            aria-pressed={choice == @distance}
            on.click={@distance = choice}
          >
            "{choice}"
          </button>
        }
      </div>
    </div>
    <div class="row">
      for handle in game.parts.filter(part => part.has_handle()) {
        <button class="pull pull-{handle.name}" disabled={pulling.is_over} on.click={pull(handle)}>
          "{if @is_letting_out { "Let out" } else { "Pull" }} {handle.label}"
        </button>
      }
    </div>
    <p role="status" class.jammed={pulling.jammed_handle is not none}>
      {
        pulling.attempt.map(wording.attempt)
          else "Drag a handle in the picture, or press its button."
      }
    </p>
  </section>
}
