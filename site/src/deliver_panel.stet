// What's beside the picture while the player lowers the door.
import icons { Icon }
import ./animation
import ./game
import ./navigation
import ./preferences
import ./pulling
import ./rules/castles { castle_count }
import ./rules/fraction { Fraction }
import ./rules/goals
import ./rules/progress { Cheese }
import ./rules/tackle { travel }

fn try_again() {
  pulling.restart_delivery()
  animation.rewind()
}

pub view DeliverPanel() {
  live delivery = pulling.delivery

  <div class="outcome" role="status">
    if @delivery.is_done() {
      <Victory/>
    } else if @delivery.is_spilled {
      <p class="spilled">
        "Splash! The teaspoon and the ladle moved by different amounts, so the bucket tipped."
      </p>
    } else {
      <p>
        "Pulls add up now. Keep the bucket level by moving the teaspoon and the ladle just as far as each other."
      </p>
      <ul>
        <Goal is_met={@delivery.is_door_down()}>
          "Lower the door to {Fraction(travel).arrow_text()}"
        </Goal>
        <Goal is_met={@delivery.is_at_shelf()}>
          "Bring the milk to its shelf, at {Fraction(@delivery.shelf).arrow_text()}"
        </Goal>
      </ul>
      // The readings follow a drag, so this does too.
      if goals.is_nearly_met(pulling.tackle, @delivery.shelf, preferences.numerals) {
        <p class="nearly">
          "That's nearly there, but off by too little for decimals to show. Choose Fractions to see it."
        </p>
      }
    }
  </div>
  <div class="row">
    if @delivery.is_done() {
      <button on.click={navigation.ask_to_replay()}>"Play this castle again"</button>
      if game.open_id.next() is some(next) {
        <button class="primary end" on.click={navigation.go_to_castle(next)}>"Next castle"</button>
      }
    } else {
      <button class.primary={@delivery.is_spilled} on.click={try_again()}>
        if @delivery.is_spilled { "Fetch more milk" } else { "Put everything back" }
      </button>
    }
  </div>
}

view Goal(is_met: Bool, children: view()) {
  <li class.met={is_met}>
    <Icon name={if is_met { icons.circle_check } else { icons.circle }}/>
    children()
    if is_met { <span class="sr-only">" (done)"</span> }
  </li>
}

view Victory() {
  <h3>"The bridge is down!"</h3>
  <ul class="cheeses">
    for cheese in Cheese.all {
      is_earned = game.progress.has_earned(cheese)
      <li class.missed={not is_earned}>
        <svg viewBox="0 0 48 36" aria-hidden="true">
          <path d="M 3 16 L 32 3 q 11 3 13 13 V 33 H 3 Z M 3 16 H 45"/>
          <circle cx="14" cy="25" r="3"/>
          <circle cx="33" cy="24" r="4"/>
        </svg>
        if not is_earned { <span class="sr-only">"Missed: "</span> }
        {cheese.label}
      </li>
    }
  </ul>
  if game.open_id is :named(_) and game.campaign.has_finished_the_ten() {
    <p>
      "That's all ten castles, with {game.campaign.cheeses_in_the_ten()} of {3 * castle_count} cheeses."
    </p>
  }
}
