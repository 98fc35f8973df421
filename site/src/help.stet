// How to play, and how pulleys work.
import widgets/dialog
import widgets/shortcuts { Command }

pub view Help<T: Copy + Equal + Owned>(commands: [Command<T>], on.close) {
  <dialog.Dialog class="help" aria-label="How to play" on.close={on.close()}>
    <h2 tabindex="-1" autofocus>"How to play"</h2>
    <ol>
      <li>
        <b>"Measure. "</b>
        "Drag a handle, and see how far everything moves. Click a peg to clamp its cord. Each pull starts from rest."
      </li>
      <li>
        <b>"Rebuild. "</b>
        "Tie cords on the pegboard until it behaves like the castle. It needn't look like the mice's."
      </li>
      <li>
        <b>"Lower the door, "</b>
        "and bring the bucket of milk to its shelf. It has to stay perfectly level."
      </li>
    </ol>
    <div class="lessons">
      <Plain/>
      <Halving/>
      <Sharing/>
    </div>
    <p>
      "Cords never stretch or go slack. If the clamps leave no way to make a pull, it jams. "
      "If they leave several, the free parts share it and move as little as they can. So "
      <b>"more clamps tend to give simpler numbers."</b>
    </p>
    <p>
      <b>"Three cheeses. "</b>
      "A castle gives one for delivering the milk, one for solving it unaided, and one for not spilling a drop. "
      "Unaided means that, until your rigging is accepted, you don't peek behind the box and no check makes the mice add a pull to your notebook."
    </p>
    <p>
      <b>"Fractions or decimals. "</b>
      "Choose Decimals, by the notebook, to read ↑3/2 as ↑1.5. "
      "They're rounded to two places, but the mice still go by the exact distances."
    </p>
    <p>
      <b>"Mystery castles. "</b>
      "After the ten come a hundred more, where the milk is always at risk. Press Mystery to pick any of them, or for a surprise. "
      "Numbers 1 to 10 hide one pulley, 11 to 50 two, and the rest three. The Hint gives an equation that every pull obeys. "
      "To share one, copy the page's address while it's open."
    </p>
    <shortcuts.Sheet commands={commands}/>
    <footer><button class="primary" on.click={on.close()}>"To the fridge!"</button></footer>
  </dialog.Dialog>
}

view Plain() {
  <figure>
    <svg viewBox="0 0 170 150" aria-hidden="true">
      <path class="cord" d="M 50 112 V 24 q 0 -8 8 -8 H 112 q 8 0 8 8 V 112"/>
      <Weight x={50} label="↓4" is_handle={true}/>
      <Weight x={120} label="↑4"/>
    </svg>
    <figcaption>"A plain cord lifts one end as far as the other drops."</figcaption>
  </figure>
}

view Halving() {
  <figure>
    <svg viewBox="0 0 170 150" aria-hidden="true">
      <path class="cord" d="M 40 112 V 24 q 0 -8 8 -8 H 88 q 8 0 8 8 V 62 a 16 16 0 0 0 32 0 V 10"/>
      <circle class="nail" cx="128" cy="10" r="5"/>
      <Block x={112}/>
      <Weight x={40} label="↓4" is_handle={true}/>
      <Weight x={112} label="↑2"/>
    </svg>
    <figcaption>"A movable pulley hangs in two strands, so its hook moves half as far."</figcaption>
  </figure>
}

view Sharing() {
  <figure>
    <svg viewBox="0 0 170 150" aria-hidden="true">
      <path
        class="cord"
        d="M 26 112 V 24 q 0 -8 8 -8 H 61 q 8 0 8 8 V 62 a 16 16 0 0 0 32 0 V 24 q 0 -8 8 -8 H 136 q 8 0 8 8 V 112"
      />
      <Block x={85}/>
      <Weight x={26} label="↑2"/>
      <Weight x={85} label="↓2" is_handle={true}/>
      <Weight x={144} label="↑2"/>
    </svg>
    <figcaption>
      "Two loads can share a pull. Clamp one, and the other goes twice as far."
    </figcaption>
  </figure>
}

view Block(x: Int) {
  <circle class="wheel" cx={x} cy="62" r="14"/>
  <path class="hanger" d="M {x} 62 V 112"/>
}

view Weight(x: Int, label: Str, is_handle: Bool = false) {
  <circle class="weight" class.handle={is_handle} cx={x} cy="126" r="19"/>
  <text x={x} y="131">{label}</text>
}
