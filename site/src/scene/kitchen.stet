// The backdrops: the kitchen wall behind the castle, and the pegboard behind its copy.
import ./layout { eyelet_y, floor_y, height, width }

pub view Kitchen() {
  <defs>
    <pattern id="tiles" width="88" height="88" patternUnits="userSpaceOnUse">
      <rect class="grout" width="88" height="88"/>
      <path
        class="tile"
        d="M 1 1 h 86 v 42 h -86 Z M 0 45 h 43 v 42 H 0 Z M 45 45 H 88 v 42 H 45 Z"
      />
    </pattern>
  </defs>
  <rect width={width} height={floor_y} fill="url(#tiles)"/>
  <Counter/>
}

pub view Workshop() {
  <defs>
    <pattern id="holes" width="22" height="22" patternUnits="userSpaceOnUse">
      <rect class="hardboard" width="22" height="22"/>
      <circle class="hole" cx="11" cy="11" r="2.2"/>
    </pattern>
  </defs>
  <rect width={width} height={floor_y} fill="url(#holes)"/>
  <rect class="paper" y={eyelet_y} width={width} height={floor_y - eyelet_y}/>
  <Counter/>
}

view Counter() {
  <rect class="counter" y={floor_y} width={width} height={height - floor_y}/>
  <rect class="counter-edge" y={floor_y} width={width} height="4"/>
}
