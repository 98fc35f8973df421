// The picture that the game is played in.
import ./animation
import ./dragging
import ./game
import ./preferences
import ./pulling
import ./rules/rigging { Part, Pulley }
import ./scene/bucket { Bucket, Shelf }
import ./scene/cereal_box { CerealBox }
import ./scene/fridge { Fridge }
import ./scene/hanging { Clamp, Handle, Invitation, JamSign, Ruler, Spoon, Tail }
import ./scene/kitchen { Kitchen, Workshop }
import ./scene/layout { Layout, Scale, floor_y }
import ./scene/ropes { Ropes }
import ./spots { Spots }
import ./strokes
import ./threading

live scene = Layout { parts: game.parts, pose: animation.pose }

live is_pegboard = game.step == :rebuild
live is_delivering = game.step == :deliver

live is_untouched =
  game.step == :measure and game.progress.notebook.is_empty() and pulling.attempt is none

pub view Stage() {
  <svg
    class="stage"
    viewBox="0 0 {layout.width} {layout.height}"
    role="group"
    aria-label={if @is_pegboard { "Your pegboard" } else { "The castle" }}
    on.mount={dragging.watch_fingers()}
    on.pointermove={
      scale = Scale { pixels_across: event.width }
      dragging.follow(event, scale)
      if @is_pegboard { spots.follow(@scene, event, scale) }
    }
    on.pointerup={
      dragging.release(event)
      strokes.release(event)
    }
    on.pointercancel={dragging.cancel()}
    on.pointerleave={spots.leave(event)}
  >
    if @is_pegboard { <Workshop/> } else { <Kitchen/> }
    <Fridge
      drop={@scene.drop_of(:door)}
      is_celebrating={@is_delivering and pulling.delivery.is_done()}
    />
    for part in game.parts {
      <g transform="translate({@scene.x_of(part)} 0)"><Column part={part}/></g>
    }
    if @is_delivering { <Milk/> }
    if @is_pegboard {
      <PlayersRigging/>
    } else {
      <MicesRigging key={game.open_id}/>
    }
    if @is_untouched { <Invitation x={@scene.x_of(:a)}/> }
    if pulling.jammed_handle is some(handle) {
      <JamSign key={pulling.pull_count} x={@scene.x_of(handle)}/>
    }
  </svg>
}

view Milk() {
  live delivery = pulling.delivery

  <Shelf scene={@scene} drop={@delivery.shelf} is_reached={@delivery.is_at_shelf()}/>
  <Bucket scene={@scene} is_spilled={@delivery.is_spilled}/>
}

// Nothing that's hidden is drawn until the box is opened.
view MicesRigging() {
  live pulley_count = game.castle.pulley_count()

  if game.progress.is_box_open() {
    <Ropes scene={@scene} cords={game.cords} pulleys={Pulley.all[..@pulley_count]}/>
  }
  <g class="lid" class.lifted={game.progress.is_box_open()}>
    <CerealBox pulley_count={@pulley_count}/>
  </g>
}

view PlayersRigging() {
  <g class.can-cut={threading.in_hand is none}>
    <Ropes
      scene={@scene}
      cords={game.cords}
      pulleys={Pulley.all}
      on.pick={if threading.in_hand is none { threading.cut(value) }}
    />
  </g>
  <Spots scene={@scene}/>
}

// Everything that's drawn below one eyelet.
view Column(part: Part) {
  if part != :door {
    <g class.behind-bucket={@is_delivering and part == :ladle}><Ruler/></g>
    <Tail part={part} drop={@scene.drop_of(part)}>
      if part.has_handle() {
        // The empty handler keeps the pointer with this handle when it leaves the picture.
        <g
          class="grip"
          class.held={dragging.held_handle == part}
          data-handle={part.name}
          on.pointerdown={dragging.grab(part, event)}
          on.pointermove={}
        >
          <Handle part={part} is_straining={pulling.jammed_handle == part}/>
        </g>
      } else {
        <Spoon part={part}/>
      }
    </Tail>
  }
  <Clamp part={part} is_on={pulling.clamps.has(part)} on.toggle={pulling.toggle_clamp(part)}/>
  <Reading part={part}/>
}

view Reading(part: Part) {
  live drop = pulling.tackle.drop_of(part)
  live figure = preferences.numerals.write(@drop)

  <text class="name" y={floor_y + 22.0}>{part.label}</text>
  <text
    class="reading"
    class.moved={@drop.top != 0}
    style.--length={@figure.char_count()}
    y={floor_y + 47.0}
  >
    {@figure}
  </text>
}
