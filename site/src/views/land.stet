// The paddocks, fences and names, which every map has. These go inside an <svg>.
import ../map/geometry
import ../map/scene { Field }
import ../rules/layout { Layout }

pub view Ground(field: Field) {
  <path class="ground tint-{field.tint}" d={field.area}/>
  if not field.paddock.is_mustered {
    <path class="hatching" fill="url(#hatching)" d={field.area}/>
  }
}

pub view Hatching() {
  <defs>
    <pattern
      id="hatching"
      width="10"
      height="10"
      patternUnits="userSpaceOnUse"
      patternTransform="rotate(45)"
    >
      <path class="hatch" d="M5 0V10"/>
    </pattern>
  </defs>
}

pub view FenceLines(map: Layout) {
  edges = map.edges()

  <path class="fence" d={geometry.line_along(edges.filter(it => not it.sides.first.is_empty()))}/>
  <path class="boundary" d={geometry.line_along(edges.filter(it => it.sides.first.is_empty()))}/>
}

pub view Name(field: Field, caption: Str = "") {
  <g class="name" transform="translate({field.label.x} {field.label.y}) scale({field.label_scale})">
    <text class="title" y={if caption.is_empty() { 7 } else { -2 }}>
      {field.name}
    </text>
    if not caption.is_empty() { <text class="caption" y="17">{caption}</text> }
  </g>
}
