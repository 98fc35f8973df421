// The table of every pull that's been tried on the castle.
import fields
import extra/data_table
import ./animation
import ./game
import ./preferences { NumeralsSwitch }
import ./pulling
import ./rules/entries { Entry }
import ./rules/rigging { Part }
import ./rules/tackle { Pull }
import ./rules/wording

data Line { position: Int, entries: List<Entry> }
Line is fields.Fields

fn repeat(pull: Pull) {
  animation.rewind()
  pulling.repeat(pull)
}

fn heading(part: Part) -> Str {
  match part {
    :teaspoon => "Tea"
    :wooden_spoon => "Wood"
    else => part.label
  }
}

live empty_note = if game.step == :deliver {
  "Pulls are written down here while you measure, but not during a delivery."
} else {
  "Each pull on the castle is written down here."
}

pub view Notebook() {
  live is_comparing = game.step == :rebuild and not game.cords.is_empty()
  live pulls = game.progress.notebook
  live lines = List.filled_by(@pulls.size, position => Line {
    position,
    entries: entries.for_pull(
      @pulls[position],
      game.castle.cords,
      game.cords,
      preferences.numerals,
    ),
  })

  live hides_a_difference = @is_comparing
    and @lines.any(line => game.parts.any(part => line.entries[part.index()].reads_alike()))

  live columns = game.parts.map(
    part => data_table.column(
      part.name,
      heading(part),
      sortable: false,
      width: 48,
      searchable: false,
      has_data: false,
    )
  )
  live table = data_table.table(@lines, line => "{line.position}", @columns, is_paged: false)

  <section class="notebook">
    <header>
      <h2>"Notebook"</h2>
      <NumeralsSwitch/>
      if @is_comparing and not @pulls.is_empty() {
        <Score/>
      } else {
        <small>"Distances are in notches"</small>
      }
      if @hides_a_difference {
        <small class="rounded">
          "A red figure differs by too little for decimals to show. Choose Fractions to see it."
        </small>
      }
    </header>
    <data_table.Table
      table={@table}
      label="Notebook"
      class="sheet"
      empty={@empty_note}
      cards={false}
    >
      view cell(line, field) {
        if Part.from_name(field) is some(part) and @pulls.get(line.position) is some(pull) {
          entry = line.entries[part.index()]
          <Cell part={part} pull={pull} reading={entry.castle}/>
          if @is_comparing and entry.board is some(figure) {
            <span class="yours"><span class="sr-only">"Yours: "</span>{figure}</span>
          }
        }
      }
    </data_table.Table>
  </section>
}

view Score() {
  live total = game.progress.notebook.size
  live wrong = game.progress.disagreements(game.castle)

  <small class="score" class.agrees={@wrong == 0}>
    "Your pegboard fits {@total - @wrong} of {@total}"
    if @wrong > 0 { ". Its figures are in red." }
  </small>
}

view Cell(part: Part, pull: Pull, reading: Str) {
  live verb = if game.step == :deliver { "Set the clamps for" } else { "Repeat" }

  if part == pull.handle {
    <button
      class="plain pulled pulled-{part.name}"
      aria-label="{@verb}: {wording.pull(pull)}"
      title="{@verb} this pull"
      on.click={repeat(pull)}
    >
      {reading}
    </button>
  } else if not pull.clamps.has(part) {
    <span class="distance" class.still={reading == "0"}>{reading}</span>
  }
  if pull.clamps.has(part) { <span class="clamped">"clamp"</span> }
}
