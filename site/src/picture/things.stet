// A drawing of each thing, about 30 units across and centered on the origin.
import ../rules/puzzle { Thing }

// The color of a thing's arcs, which has to show against a dark sky.
pub table color(thing: Thing) -> Literal {
  :ball     => "#ff6b5e"
  :melon    => "#8fdc6a"
  :teapot   => "#6fc0ff"
  :umbrella => "#c39bff"
  :cake     => "#ffb0d4"
  :cat      => "#ffa245"
  :trumpet  => "#ffe05c"
  :boot     => "#4fe0cb"
  :piano    => "#f4f1ea"
}

// A thing in a line of text.
pub view ThingIcon(thing: Thing) {
  <svg class="thing-icon" viewBox="-17 -17 34 34" aria-hidden="true"><Drawing thing={thing}/></svg>
}

pub view Drawing(thing: Thing, scale: F64 = 1.0) {
  <g class="drawing" data-thing={thing.name} transform="scale({scale})" fill={color(thing)}>
    match thing {
      :ball => <Ball/>
      :melon => <Melon/>
      :teapot => <Teapot/>
      :umbrella => <Umbrella/>
      :cake => <Cake/>
      :cat => <Cat/>
      :trumpet => <Trumpet/>
      :boot => <Boot/>
      :piano => <Piano/>
    }
  </g>
}

view Ball() {
  <circle r="12" fill="#f0453a"/>
  <path class="seam" d="M -7 -9 Q 2 -2 3 11 M -3 -11 Q 6 -4 7 9"/>
  <path class="shine" d="M -8 0 a 8 8 0 0 0 3 6"/>
}

view Melon() {
  <ellipse rx="15" ry="11.5"/>
  <path class="stripe" d="M -13 0 H 13 M -13 -2 Q 0 -12 13 -2 M -13 2 Q 0 12 13 2"/>
  <path class="line" d="M 14 -2 q 3 -2 1 -6"/>
}

view Teapot() {
  <path fill-rule="evenodd" d="M 8 -5 c 11 -4 11 13 -1 12 z M 9 -2 v 6 c 5 0 5 -7 0 -6 z"/>
  <path d="M -8 7 q -6 -2 -8 -13 h 3.5 q 2 4 5 4 z"/>
  <circle cy="-10" r="2.4"/>
  <path d="M -6 11 c -8 -6 -5 -19 6 -19 s 14 13 6 19 z"/>
  <path class="line" d="M -7 -5 h 14"/>
  <path class="dots" d="M -5 2 h 0 M 0 5 h 0 M 5 2 h 0"/>
}

view Umbrella() {
  <path class="handle-edge" d="M 0 -14 V 11 a 3 3 0 0 1 -6 0"/>
  <path class="handle" d="M 0 -14 V 11 a 3 3 0 0 1 -6 0"/>
  <path d="M -15 2 a 15 14 0 0 1 30 0 q -5 -4 -10 0 q -5 -4 -10 0 q -5 -4 -10 0 z"/>
  <path fill="#8f5fe0" d="M 0 -12 q 5 5 5 14 q -5 -4 -10 0 q 0 -9 5 -14 z"/>
}

view Cake() {
  <rect x="-12" y="-3" width="24" height="14" rx="2" fill="#f7dcae"/>
  <path d="M -13 2 q -1 -9 7 -9 h 12 q 8 0 7 9 q -3 5 -6.5 0 q -3 5 -6.5 0 q -3 5 -6.5 0 q -3 5 -6.5 0 z"/>
  <circle cy="-10" r="3.4" fill="#e2334a"/>
  <rect x="-15" y="10" width="30" height="3" rx="1.5" fill="white"/>
}

view Cat() {
  <path d="M -12 -2 l -1 -11 l 8 5 q 5 -1.5 10 0 l 8 -5 l -1 11 c 4 9 -3 14 -12 14 s -16 -5 -12 -14 z"/>
  <circle cx="-5" cy="1" r="3" fill="white"/>
  <circle cx="5" cy="1" r="3" fill="white"/>
  <path
    class="line"
    d="M -5 0.5 v 1 M 5 0.5 v 1 M -3 8 l 3 -2 l 3 2 M 0 -8 v 3 M -10 6 l -6 1 M 10 6 l 6 1"
  />
}

view Trumpet() {
  <g transform="rotate(-20)">
    <path
      fill-rule="evenodd"
      d="M -7 0 h 9 a 4.5 4.5 0 0 1 0 9.5 h -9 a 4.5 4.5 0 0 1 0 -9.5 z M -7 3 a 1.5 1.5 0 0 0 0 3.5 h 9 a 1.5 1.5 0 0 0 0 -3.5 z"
    />
    <path d="M -8 -8 h 3.5 v 7 h -3.5 z M -2.5 -8 h 3.5 v 7 h -3.5 z"/>
    <path d="M -16 -4 l 3 1.5 h 17 q 7 0 11 -7 v 18 q -4 -7 -11 -7 h -17 l -3 1.5 z"/>
  </g>
}

view Boot() {
  <path d="M -10 -13 h 13 v 13 q 1 2 5 3 q 6 1 6 7 h -24 z"/>
  <path fill="#1f9c8e" d="M -11 -14 h 15 v 5 h -15 z"/>
  <path fill="#f7dcae" d="M -10.5 9.5 h 25 v 3.5 h -15 v -1.5 h -3 v 1.5 h -7 z"/>
}

view Piano() {
  <path fill="#8a5636" d="M -12 5 h 3 v 9 h -3 z M 9 5 h 3 v 9 h -3 z"/>
  <rect x="-13" y="-13" width="26" height="22" rx="2" fill="#a86a42"/>
  <rect x="-4.5" y="-10" width="9" height="6"/>
  <rect x="-15" y="-2" width="30" height="7.5" rx="1"/>
  <path class="keys" d="M -10 -2 v 4 M -6 -2 v 4 M 2 -2 v 4 M 6 -2 v 4 M 10 -2 v 4"/>
}
