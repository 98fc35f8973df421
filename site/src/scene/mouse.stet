// The kitchen's mice.

// A mouse that dangles by its paws from the origin.
pub view Dangling(is_straining: Bool) {
  <g class="mouse dangling" class.straining={is_straining}>
    <path class="tail" d="M 2 50 q 16 6 15 -6 q -1 -9 8 -10"/>
    <path class="limb" d="M -5 0 L -11 14 L -7 32 M 5 0 L 11 14 L 7 32"/>
    <path class="leg" d="M -5 50 l -3 10 h -4 M 5 50 l 3 10 h 4"/>
    <ellipse class="fur" cy="40" rx="11" ry="14"/>
    <ellipse class="belly" cy="42" rx="6.5" ry="9"/>
    <g transform="translate(0 21)"><Face/></g>
  </g>
}

// A mouse that stands on the origin, with its paws in the air.
pub view Cheering() {
  <g class="mouse cheering">
    <path class="tail" d="M 6 -6 q 16 4 15 -8 q -1 -9 7 -10"/>
    <path class="leg" d="M -4 -6 v 5 h -5 M 4 -6 v 5 h 5"/>
    <path class="limb" d="M -8 -20 L -19 -32 M 8 -20 L 19 -32"/>
    <ellipse class="fur" cy="-15" rx="10" ry="12"/>
    <ellipse class="belly" cy="-13" rx="6" ry="8"/>
    <g transform="translate(0 -32)"><Face/></g>
  </g>
}

pub view Face() {
  <circle class="fur" cx="-10" cy="-8" r="7.5"/>
  <circle class="fur" cx="10" cy="-8" r="7.5"/>
  <circle class="pink" cx="-10" cy="-8" r="4.5"/>
  <circle class="pink" cx="10" cy="-8" r="4.5"/>
  <path class="fur" d="M -10 -1 a 10 9 0 0 1 20 0 q -2 8 -10 11 q -8 -3 -10 -11 Z"/>
  <path class="whiskers" d="M -4 6 l -11 -1 M -4 7 l -10 3 M 4 6 l 11 -1 M 4 7 l 10 3"/>
  <circle class="eye" cx="-4" r="1.6"/>
  <circle class="eye" cx="4" r="1.6"/>
  <circle class="pink" cy="7" r="2.3"/>
}
