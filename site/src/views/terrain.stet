// The hillside, with each band between two contours colored by how cold its air is.
import ../map/cold_air { Profile }
import ../map/scenery

// From 0 at 2° and above, to 1 at −6° and below. It jumps at 0°, so that the freezing air has a
// shore. The legend in estate_map.css has the same colors.
fn chill(air: Profile?, height: Int) -> F64 {
  profile = air else return 0.0
  degrees = profile.degrees(F64(height) - 1.0)
  if degrees > 0.0 { max(0.0, 0.2 - degrees / 10.0) } else { min(1.0, 0.4 - degrees / 10.0) }
}

// The contour that's nearest to 0°, if freezing air lies on the hillside at all.
fn frost_line(air: Profile?) -> scenery.Contour? {
  profile = try air
  scenery.contour_lines.first_where(contour => profile.degrees(F64(contour.height) - 1.0) <= 0.0)
}

pub view Terrain(air: Profile?) {
  <g>
    for contour in scenery.contour_lines {
      cold = chill(air, contour.height)
      <path
        class="contour"
        class.major={contour.height % 10 == 0}
        d={contour.path}
        fill="rgb({(22.0 + 150.0 * cold.powi(3)).round()} {(33.0 + 175.0 * cold.powi(2)).round()} {(36.0 + 212.0 * cold).round()})"
      />
    }
    for drain in scenery.drains { <path class="drain" d={drain}/> }
    if frost_line(air) is some(contour) {
      <path class="frost-line" data-height={contour.height} d={contour.path}/>
    }
  </g>
}
