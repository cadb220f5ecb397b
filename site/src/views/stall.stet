// The market stall, which is the stage that every stack is shown on.
import ../scene/staging { stage_height, stage_width }
import ../scene/timeline

const stripe_count = 16
const stripe_width = stage_width / F64(stripe_count)

pub view Stall(label: Str, children: view()) {
  <svg class="stall" viewBox="0 0 {stage_width} {stage_height}" role="img" aria-label={label}>
    <defs>
      <radialGradient id="lamplight" cx="0.5" cy="0.35" r="0.75">
        <stop offset="0" stop-color="#2c5545"/>
        <stop offset="1" stop-color="#12281f"/>
      </radialGradient>
      <linearGradient id="wood" x1="0" y1="0" x2="0" y2="1">
        <stop offset="0" stop-color="#8a6540"/>
        <stop offset="1" stop-color="#d2a972"/>
      </linearGradient>
    </defs>
    <rect width={stage_width} height={stage_height} fill="url(#lamplight)"/>
    children()
    <Awning/>
  </svg>
}

// The awning by itself, to go above something that isn't a picture.
pub view Canopy() {
  <svg class="canopy" viewBox="0 0 {stage_width} 84" aria-hidden="true"><Awning/></svg>
}

view Awning() {
  <g class="awning">
    for stripe in 0..stripe_count {
      <path
        class.pale={stripe % 2 == 1}
        d="M {F64(stripe) * stripe_width} 0 v 42 a 25 22 0 0 0 {stripe_width} 0 v -42 z"
      />
    }
    <rect class="fold" width={stage_width} height="30"/>
  </g>
}

// The counter runs from its far edge, which is `edge` down the stage, to the bottom.
pub view Counter(edge: F64) {
  <g class="counter" transform="translate(0 {edge.round_to(1)})">
    <rect width={stage_width} height={max(stage_height - edge, 0.0)} fill="url(#wood)"/>
    for plank in 0..8 {
      <path d="M 0 {plank * (plank + 10) * 4} h {stage_width}"/>
    }
  </g>
}

// The shutter is up when `closed` is 0, and down when it's 1.
pub view Shutter(closed: F64, sign: Str) {
  <g class="shutter" transform="translate(0 {((closed - 1.0) * stage_height).round_to(1)})">
    for slat in 0..20 {
      <rect y={slat * 32} width={stage_width} height="32"/>
      <path d="M 0 {slat * 32 + 4} h {stage_width}"/>
    }
    <rect class="handle" x="350" y="600" width="100" height="14" rx="7"/>
    <g transform="translate(400 320) rotate(-3)">
      <path class="string" d="M -130 -70 L 0 -150 L 130 -70"/>
      <rect class="sign" x="-210" y="-75" width="420" height="150" rx="14"/>
      <text y="22">{sign}</text>
    </g>
  </g>
}

pub view Countdown(left: F64) {
  <g class="countdown" transform="translate(736 128)">
    <circle r="34"/>
    <circle
      class="left"
      r="34"
      transform="rotate(-90)"
      pathLength={timeline.look_seconds}
      stroke-dasharray="{left.round_to(2)} {timeline.look_seconds}"
    />
    <text y="13">{left.ceil().to_fixed(0)}</text>
  </g>
}
