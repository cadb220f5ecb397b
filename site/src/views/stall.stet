// The market stall, which is the stage that every stack is shown on.
import ../scene/staging { stage_height, stage_width }

const stripe_count = 16
const stripe_width = stage_width / F64(stripe_count)

pub view Stall(label: Str, children: view()) {
  <svg class="stall" viewBox="0 0 {stage_width} {stage_height}" role="img" aria-label={label}>
    <defs>
      <radialGradient id="lamplight" cx="0.5" cy="0.35" r="0.75">
        <stop offset="0" stop-color="#2c5545"/>
        <stop offset="1" stop-color="#12281f"/>
      </radialGradient>
      <linearGradient id="wood" x1="0" y1="0" x2="0" y2="1">
        <stop offset="0" stop-color="#8a6540"/>
        <stop offset="1" stop-color="#d2a972"/>
      </linearGradient>
    </defs>
    <rect width={stage_width} height={stage_height} fill="url(#lamplight)"/>
    children()
    <Awning/>
  </svg>
}

view Awning() {
  <g class="awning">
    for stripe in 0..stripe_count {
      <path
        class.pale={stripe % 2 == 1}
        d="M {F64(stripe) * stripe_width} 0 v 42 a 25 22 0 0 0 {stripe_width} 0 v -42 z"
      />
    }
    <rect class="fold" width={stage_width} height="30"/>
  </g>
}

// The counter runs from its far edge, which is `edge` down the stage, to the bottom.
pub view Counter(edge: F64) {
  <g class="counter" transform="translate(0 {edge.round_to(1)})">
    <rect width={stage_width} height={max(stage_height - edge, 0.0)} fill="url(#wood)"/>
    for plank in 0..8 {
      <path d="M 0 {plank * (plank + 10) * 4} h {stage_width}"/>
    }
  </g>
}
