// A section through the mine, with the rising skip bouncing on its rope. Its colors are in
// mine.css.
import ../rules/estimate { Frame }
import ./plotting { point }

// The picture has the same size whatever the shaft's depth, and these are its two levels.
pub const dump_y = 118.0
pub const pocket_y = 618.0

// A skip that overshoots is drawn no higher than this, which is short of the wheel.
pub const overshoot_y = dump_y - 24.0

const wheel_y = 32.0
const skip_x = 72.0
const skip_height = 38.0

// At the picture's own scale, the bounce would be far less than a pixel.
const bounce_scale = 70.0
const most_bounce = 22.0

pub fn y_of(height: F64, depth: F64) -> F64 {
  max(pocket_y - (pocket_y - dump_y) * height / depth, overshoot_y)
}

pub view Ground() {
  <rect class="sky" width="340" height="140"/>
  <circle class="sun" cx="292" cy="40" r="15"/>
  <path class="tailings" d="M150 140 q40 -44 72 -40 q26 -22 52 -8 q34 6 66 40 v8 z"/>
  <rect class="till" y="136" width="340" height="524"/>
  <path class="shale" d="M0 196 q80 -12 170 0 t170 -4 V660 H0 z"/>
  <path class="sand" d="M0 318 q90 14 180 2 t160 4 V660 H0 z"/>
  <path class="limestone" d="M0 372 q70 -10 160 2 t180 -6 V660 H0 z"/>
  <path class="salt" d="M0 520 q100 12 190 0 t150 2 V660 H0 z"/>
  <path class="seam" d="M0 574 q90 -6 170 2 t170 0 v58 q-90 6 -170 0 t-170 2 z"/>
  <path class="opening" d="M52 136 h72 v508 h-72 v-36 H0 v-24 h52 z"/>
  <path class="ore" d="M2 608 q10 -17 20 -9 q12 -14 28 9 z"/>
  <path class="guide" d="M57 136 V644 M87 136 V644"/>
  <path
    class="steel"
    d="M52 136 V52 h72 V136 M52 52 L88 {wheel_y} L124 52 L150 136 M124 94 h13 L124 136"
  />
  <path class="ore" d="M11 114 q18 -18 36 0 z"/>
  <path class="bin" d="M8 114 h42 v8 l-14 10 v4 h-14 v-4 l-14 -10 z"/>
}

pub view Machinery(frame: Frame, bounce: F64, depth: F64) {
  live y = y_of(frame.height, depth)
  live other_y = min(pocket_y + dump_y - @y, pocket_y)
  live skip_y = @y - most_bounce * (bounce * bounce_scale / most_bounce).tanh()

  <g class="other-skip">
    <path d="M104 {wheel_y} V{@other_y - 26.0}"/>
    <rect x="96" y={@other_y - 26.0} width="16" height="26" rx="2"/>
  </g>
  <g class="wheel" transform="translate(88 {wheel_y}) rotate({(pocket_y - @y) * 3.6})">
    <circle r="16"/>
    <path d="M-16 0 H16 M-8 -14 L8 14 M8 -14 L-8 14"/>
  </g>
  if frame.flow != 0.0 {
    <path
      class="pour"
      d={if frame.flow > 0.0 { "M40 597 Q62 562 72 606" } else { "M64 {@y - 4.0} Q46 90 33 106" }}
      stroke-dashoffset={-90.0 * frame.fill * frame.flow.sign()}
    />
  }
  <polyline class="rope" points={coil(@skip_y - skip_height)}/>
  <g class="skip" transform="translate({point(skip_x, @skip_y)})">
    <path class="body" d="M-12 -31 V-6 l5 6 h14 l5 -6 V-31"/>
    <rect class="ore" x="-10" y={-6.0 - 23.0 * frame.fill} width="20" height={23.0 * frame.fill}/>
    <path class="bail" d="M-12 -31 L0 {-skip_height} L12 -31"/>
  </g>
}

// The rope is drawn as a spring, whose turns close up as it shortens.
fn coil(end_y: F64) -> Text {
  (start_y, bends) = (wheel_y + 12.0, 40)
  pitch = (end_y - 4.0 - start_y) / F64(bends)
  zigzag = List.filled_by(bends, i => {
    point(skip_x + (if i % 2 == 0 { 5.0 } else { -5.0 }), start_y + (F64(i) + 0.5) * pitch)
  })

  "{point(skip_x, wheel_y)} {point(skip_x, start_y)} {zigzag.join(" ")} {point(skip_x, end_y - 4.0)} {point(skip_x, end_y)}"
}
