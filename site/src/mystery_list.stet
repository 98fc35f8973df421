// The dialog in which a mystery castle is chosen.
import icons { Icon }
import widgets/dialog
import ./game
import ./rules/mysteries { MysteryNumber, mystery_count }
import ./tower { Tower }

const columns = 10

// A hundred buttons are too many to tab through, so the arrows move among them too.
fn move_focus(from: MysteryNumber, event: KeyEvent) {
  to = match event.key {
    "ArrowLeft" => from - 1
    "ArrowRight" => from + 1
    "ArrowUp" => from - columns
    "ArrowDown" => from + columns
    "Home" => 1
    "End" => mystery_count
    else => return
  }

  event.prevent_default()
  if MysteryNumber.of(to) is some(number) { Window.focus("tower-{number}") }
}

fn surprise() -> MysteryNumber {
  choices = game.campaign.surprises(game.open_id)
  choices[Random.below(choices.size)]
}

pub view MysteryList(on.pick: MysteryNumber, on.close) {
  <dialog.Dialog class="mysteries" aria-label="Mystery castles" on.close={on.close()}>
    <header>
      <h2>"Mystery castles"</h2>
      <button class="ghost icon" aria-label="Close" title="Close" on.click={on.close()}>
        <Icon name={icons.x}/>
      </button>
    </header>
    <div class="row">
      <p>"{game.campaign.cheeses_in_the_mysteries()} of {3 * mystery_count} cheeses"</p>
      <button class="primary end" autofocus on.click={on.pick(surprise())}>
        <Icon name={icons.dices}/>"Surprise me"
      </button>
    </div>
    <div class="towers" style.--columns={columns}>
      for number in mysteries.numbers {
        <Tower
          castle={:mystery(number)}
          number={number}
          name={mysteries.name(number)}
          id="tower-{number}"
          aria-label={mysteries.name(number)}
          on.click={on.pick(number)}
          on.keydown={move_focus(number, event)}
        />
      }
    </div>
  </dialog.Dialog>
}
