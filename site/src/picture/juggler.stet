// The juggler, who rides a unicycle along the top of the calendar.
import math { tau }
import ./curves { Point }
import ./layout { day_width, ground, x_at, x_of }

const wheel_radius = 11.0

pub view Juggler(time: F64) {
  live wheel_angle = time * day_width / wheel_radius

  // The hands are at their highest for each catch, and drop between one day and the next.
  live dip = (1.0 - (time * tau).cos()) / 2.0
  live hand = Point { x: 9.0 + 9.0 * @dip, y: -68.0 + 13.0 * @dip }

  <g class="juggler" transform="translate({x_at(time).to_fixed(1)} {ground})">
    <path class="far-leg" d={leg(@wheel_angle + tau / 2.0)}/>
    <g transform="translate(0 {-wheel_radius}) rotate({(@wheel_angle * 360.0 / tau).to_fixed(0)})">
      <path class="spokes" d="M -10 0 h 20 M 0 -10 v 20 M -7 -7 l 14 14 M -7 7 l 14 -14"/>
      <circle class="tire" r={wheel_radius - 1.0}/>
    </g>
    <path class="fork" d="M 0 -11 v -18"/>
    <path class="leg" d={leg(@wheel_angle)}/>
    for side in [-1, 1] {
      x = F64(side) * @hand.x
      <path class="arm" d="M {side * 4} -45 Q {side * 19} -47 {x} {@hand.y}"/>
      <circle class="skin" cx={x} cy={@hand.y} r="2.8"/>
    }
    <rect class="shirt" x="-6.5" y="-48" width="13" height="19" rx="4"/>
    <path class="stripes" d="M -6.5 -43 h 13 M -6.5 -38 h 13 M -6.5 -33 h 13"/>
    <circle class="skin" cy="-54.5" r="7"/>
    <path class="hair" d="M -7 -52 q -3 -11 8 -10.5 q 3 0 4 2 q -7 0 -8 9 z"/>
    <circle class="eye" cx="2.4" cy="-56.5" r="1"/>
    <circle class="nose" cx="7" cy="-55" r="2.2"/>
  </g>
}

// From the hip, through the knee, to a pedal.
fn leg(angle: F64) -> Text {
  foot = Point { x: 5.5 * angle.cos(), y: 5.5 * angle.sin() - wheel_radius }
  knee = Point { x: 5.0 - foot.y / 3.0, y: foot.y / 2.0 - 17.0 }
  "M 0 -30 L {knee.text()} L {foot.text()} h 3"
}

// The drum that the juggler waits on, beside the calendar's first page.
pub view Pedestal() {
  <g transform="translate({x_of(0)} {ground})">
    <path class="drum" d="M -15 2 h 30 l 2 24 h -34 z"/>
    <path class="cords" d="M -15 23 l 5 -19 l 5 19 l 5 -19 l 5 19 l 5 -19 l 5 19"/>
    <path class="rims" d="M -15 2 h 30 M -16.5 25 h 33"/>
  </g>
}
