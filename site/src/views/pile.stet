// Draws a stack of oranges on its stall.
import ../scene/exhibit { Exhibit, Fruit }
import ../scene/furniture { Furniture }
import ../scene/geometry { polygon }
import ../scene/lighting
import ../scene/staging
import ./stall { Counter }

pub view Pile(exhibit: Exhibit) {
  live camera = staging.camera_for(exhibit)

  <Peels/>
  <Counter edge={staging.counter_edge(exhibit, @camera)}/>
  <g transform={@camera.transform()}><Fittings furniture={exhibit.furniture}/></g>
  for height, slice in exhibit.slices key height {
    <g class="layer" transform={@camera.transform()}>
      for i, fruit in slice.fruit key i {
        if fruit.kind != :gap { <Orange fruit={fruit}/> }
      }
    </g>
  }
}

// There's a gradient for each shade. Their colors are in pile.css.
view Peels() {
  <defs>
    for shade in 0..=lighting.darkest {
      <radialGradient
        id="ripe-{shade}"
        class="ripe shade-{shade}"
        r="0.68"
        cx="0.42"
        cy="0.36"
        fx="0.34"
        fy="0.26"
      >
        <stop offset="0"/>
        <stop offset="0.5"/>
        <stop offset="1"/>
      </radialGradient>
    }
  </defs>
}

view Fittings(furniture: Furniture) {
  <polygon class="mat" points={polygon(furniture.mat)}/>
  for i, slat in furniture.slats key i {
    <polygon class="slat" class.far={slat.is_shaded} points={polygon(slat.corners)}/>
  }
}

view Orange(fruit: Fruit) {
  live at = fruit.standing

  <circle class="orange" fill="url(#ripe-{fruit.shade})" cx={@at.x} cy={@at.y} r="1"/>
  <ellipse
    class="stalk"
    cx={(@at.x + 0.58 * fruit.tilt.to_radians().sin()).round_to(3)}
    cy={(@at.y - 0.58 * fruit.tilt.to_radians().cos()).round_to(3)}
    rx="0.1"
    ry="0.07"
  />
}
