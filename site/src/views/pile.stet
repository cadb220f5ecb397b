// Draws a stack of oranges on its stall, in any pose from standing to taken apart.
import ../scene/exhibit { Exhibit, Fruit, Slice }
import ../scene/furniture { Furniture }
import ../scene/geometry { polygon }
import ../scene/lighting
import ../scene/staging { Berth }
import ../scene/timeline { Pose }
import ./stall { Counter }

type Coat = ripe | painted

pub view Pile(exhibit: Exhibit, pose: Pose) {
  live scene = staging.scene_for(exhibit, pose)

  <Peels/>
  <Counter edge={@scene.counter_edge}/>
  <g transform={@scene.furniture.transform()}><Fittings furniture={exhibit.furniture}/></g>
  for height, slice in exhibit.slices key height {
    depth = exhibit.depth_of(height)
    <g class="layer" transform={@scene.berths[height].placement.transform()}>
      <Oranges
        slice={slice}
        is_painted={pose.is_painted(depth)}
        is_uncovered={pose.is_uncovered(depth)}
      />
    </g>
  }
  for height, slice in exhibit.slices key height {
    if pose.is_counted(exhibit.depth_of(height)) {
      <Label slice={slice} berth={@scene.berths[height]}/>
    }
  }
}

// There's a gradient for each coat in each shade. Their colors are in pile.css.
view Peels() {
  <defs>
    for coat in Coat.all {
      for shade in 0..=lighting.darkest {
        <radialGradient
          id="peel-{Int(coat)}-{shade}"
          class="coat-{coat.name} shade-{shade}"
          r="0.68"
          cx="0.42"
          cy="0.36"
          fx="0.34"
          fy="0.26"
        >
          <stop offset="0"/>
          <stop offset="0.5"/>
          <stop offset="1"/>
        </radialGradient>
      }
    }
  </defs>
}

view Fittings(furniture: Furniture) {
  <polygon class="mat" points={polygon(furniture.mat)}/>
  for i, slat in furniture.slats key i {
    <polygon class="slat" class.far={slat.is_shaded} points={polygon(slat.corners)}/>
  }
}

view Oranges(slice: Slice, is_painted: Bool, is_uncovered: Bool) {
  for i, fruit in slice.fruit key i {
    if fruit.kind != :gap {
      <Orange
        fruit={fruit}
        coat={if is_painted and fruit.kind == :seen { :painted } else { :ripe }}
        shade={if is_uncovered { 0 } else { fruit.shade }}
      />
    }
  }
}

view Orange(fruit: Fruit, coat: Coat, shade: Int) {
  live at = fruit.standing

  <circle
    class="orange {coat.name}"
    fill="url(#peel-{Int(coat)}-{shade})"
    cx={@at.x.round_to(3)}
    cy={@at.y.round_to(3)}
    r="1"
  />
  <ellipse
    class="stalk"
    cx={(@at.x + 0.58 * fruit.tilt.to_radians().sin()).round_to(3)}
    cy={(@at.y - 0.58 * fruit.tilt.to_radians().cos()).round_to(3)}
    rx="0.1"
    ry="0.07"
  />
}

view Label(slice: Slice, berth: Berth) {
  <g class="label" transform="translate({berth.label.x.round_to(1)} {berth.label.y.round_to(1)})">
    <text class="layer-total" y="8">{slice.count.total()}</text>
  </g>
}
