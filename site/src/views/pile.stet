// Draws a stack of oranges on its stall, in any pose from standing to taken apart.
import ../scene/exhibit { Exhibit, Slice }
import ../scene/furniture { Furniture }
import ../scene/geometry { Point, polygon }
import ../scene/labels
import ../scene/lighting
import ../scene/staging
import ../scene/timeline { Pose }
import ../scene/working { working_of }
import ./stall { Counter }

type Coat = ripe | painted

pub view Pile(exhibit: Exhibit, pose: Pose) {
  live scene = staging.scene_for(exhibit, pose)

  <Peels/>
  <Counter edge={@scene.counter_edge}/>
  <g transform={@scene.furniture.transform()} opacity={max(1.0 - 4.0 * pose.spread, 0.0)}>
    <Fittings furniture={exhibit.furniture}/>
  </g>
  for height, slice in exhibit.slices key height {
    depth = exhibit.depth_of(height)
    <g class="layer" transform={@scene.berths[height].placement.transform()}>
      <Oranges
        slice={slice}
        is_painted={pose.is_painted(depth)}
        is_uncovered={pose.is_uncovered(depth)}
        spread={pose.spread}
      />
    </g>
  }
  for height, slice in exhibit.slices key height {
    if pose.is_counted(exhibit.depth_of(height)) {
      <Label
        total={slice.count.total()}
        working={working_of(exhibit.shape, height, slice.count.total())}
        at={@scene.berths[height].label}
        spread={pose.spread}
      />
    }
  }
}

// There's a gradient for each coat in each shade. Their colors are in pile.css.
view Peels() {
  <defs>
    for coat in Coat.all {
      for shade in 0..=lighting.darkest {
        <radialGradient
          id="peel-{Int(coat)}-{shade}"
          class="coat-{coat.name} shade-{shade}"
          r="0.68"
          cx="0.42"
          cy="0.36"
          fx="0.34"
          fy="0.26"
        >
          <stop offset="0"/>
          <stop offset="0.5"/>
          <stop offset="1"/>
        </radialGradient>
      }
    }
  </defs>
}

view Fittings(furniture: Furniture) {
  <polygon class="mat" points={polygon(furniture.mat)}/>
  for i, slat in furniture.slats key i {
    <polygon class="slat" class.far={slat.is_shaded} points={polygon(slat.corners)}/>
  }
}

view Oranges(slice: Slice, is_painted: Bool, is_uncovered: Bool, spread: F64) {
  for i, fruit in slice.fruit key i {
    at = fruit.at(spread)
    if fruit.kind != :gap {
      <Orange
        at={at}
        stalk={fruit.stalk}
        coat={if is_painted and fruit.kind == :seen { :painted } else { :ripe }}
        shade={if is_uncovered { 0 } else { fruit.shade }}
      />
    } else if spread > 0.0 {
      <circle
        class="gap"
        cx={at.x.round_to(3)}
        cy={at.y.round_to(3)}
        r="0.8"
        stroke-opacity={spread}
      />
    }
  }
}

view Orange(at: Point, stalk: Point, coat: Coat, shade: Int) {
  <circle
    class="orange {coat.name}"
    fill="url(#peel-{Int(coat)}-{shade})"
    cx={at.x.round_to(3)}
    cy={at.y.round_to(3)}
    r="1"
  />
  <circle
    class="stalk"
    cx={(at.x + stalk.x).round_to(3)}
    cy={(at.y + stalk.y).round_to(3)}
    r="0.08"
  />
}

view Label(total: Int, working: Str, at: Point, spread: F64) {
  <g class="label" transform="translate({at.x.round_to(1)} {at.y.round_to(1)})">
    <text class="layer-total" y={labels.total_baseline}>{total}</text>
    if spread > 0.8 {
      <text class="working" y={labels.sum_baseline}>{working}</text>
    }
  </g>
}
