// The bucket of milk, which hangs from a pencil laid between the teaspoon and the ladle.
import math { pi }
import ./layout { Layout, Point, floor_y, pointer_y }

// How far the pencil is below the spoons' pointers, and how far the bucket reaches below that.
const pencil_depth = 58.0
const bucket_height = 47.0
const pail = "M -22 16 H 22 L 17 47 H -17 Z"

fn middle_x(scene: Layout) -> F64 { (scene.x_of(:teaspoon) + scene.x_of(:ladle)) / 2.0 }

pub view Shelf(scene: Layout, drop: Int, is_reached: Bool) {
  <g class="shelf" transform="translate({middle_x(scene)} {pointer_y(F64(drop)) + pencil_depth})">
    if not is_reached { <path class="ghost" d={pail}/> }
    <path
      class="bracket"
      d="M -20 {bucket_height + 7.0} v 12 l 12 -12 M 20 {bucket_height + 7.0} v 12 l -12 -12"
    />
    <rect class="ledge" x="-26" y={bucket_height} width="52" height="8" rx="2"/>
  </g>
}

pub view Bucket(scene: Layout, is_spilled: Bool) {
  live (left, right) = (pointer_y(scene.drop_of(:teaspoon)), pointer_y(scene.drop_of(:ladle)))
  live middle = Point { x: middle_x(scene), y: (@left + @right) / 2.0 + pencil_depth }
  live degrees = (@right - @left).atan2(scene.x_of(:ladle) - scene.x_of(:teaspoon)) * 180.0 / pi
  live reach = (@right - @left).hypot(scene.x_of(:ladle) - scene.x_of(:teaspoon)) / 2.0 + 10.0

  if is_spilled { <Spill from={@middle}/> }
  <g
    class="yoke"
    transform="translate({@middle.x} {@middle.y.to_fixed(1)}) rotate({@degrees.to_fixed(1)})"
  >
    <rect class="pencil" x={-@reach} y="-3" width={2.0 * @reach} height="6" rx="2"/>
    <path class="bail" d="M -21 20 Q -18 -4 0 -4 Q 18 -4 21 20"/>
    <g class="bucket" class.tipped={is_spilled}>
      <path class="pail" d={pail}/>
      <ellipse class={if is_spilled { "pail" } else { "milk" }} cy="16" rx="22" ry="5"/>
      <text y="38">"MILK"</text>
    </g>
  </g>
}

view Spill(from: Point) {
  <g class="spill">
    <path
      class="stream"
      pathLength="1"
      d="M {from.x - 8.0} {from.y + 40.0} q -8 4 -8 14 V {floor_y}"
    />
    <g transform="translate({from.x - 16.0} {floor_y})">
      <path
        class="puddle"
        d="M -70 4 q -2 -9 30 -9 q 40 -9 76 0 q 36 0 34 9 h -40 v 3 a 5 5 0 0 1 -10 0 v -3 Z"
      />
    </g>
  </g>
}
