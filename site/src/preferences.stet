// Whether distances are read as fractions or as decimals, in every castle and every tab.
import storage
import ./rules/numerals { Numerals }

// This has a slot of its own, so that switching never writes to the player's progress.
live saved = storage.slot("drawbridge-numerals", Numerals.fractions)
pub live numerals = @saved.value

pub view NumeralsSwitch() {
  <div class="segmented" role="group" aria-label="Show distances as">
    for choice in Numerals.all {
      <button class="small" aria-pressed={choice == @numerals} on.click={@saved.set(choice)}>
        {choice.label}
      </button>
    }
  </div>
}
