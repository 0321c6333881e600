// Designs, plans and grids that several modules' tests use.
import ./approach { Approach }
import ./beam { Beam, FieldAngles, RaysPerAngle }
import ./darkness { Percent }
import ./design { Design, Diameter, Surface }
import ./lens { Lens }
import ./outline { Outline }
import ./tolerance { Tolerances }
import ./trial { BlurLimit, Goal, Plan }
import ./vector { Point, Vector }

// Makes a design from rows of radius, gap, opening and index. A radius of 0 stands for flat.
pub fn from_radii(rows: [(F64, F64, F64, F64)]) -> Design {
  Design {
    surfaces: rows.map(((radius, gap, opening, index)) => {
      Surface { curvature: if radius == 0.0 { 0.0 } else { 1.0 / radius }, gap, opening, index }
    }),
  }
}

// README.md's plano-convex lens, of 100 mm at f/10. Its sensor is at its focal point.
pub fn singlet() -> Design { from_radii([(50.0, 3.0, 10.0, 1.5), (0.0, 98.0, 11.0, 1.0)]) }

// The singlet with a back that is no wider than its front, so that a small decenter loses light.
pub fn snug_singlet() -> Design { from_radii([(50.0, 3.0, 10.0, 1.5), (0.0, 98.0, 10.0, 1.0)]) }

// The singlet with a concave front.
pub fn diverging() -> Design {
  from_radii([(-50.0, 3.0, 10.0, 1.5), (0.0, 98.0, 11.0, 1.0)])
}

// A singlet that is 20 mm wide, with an iris close behind it.
pub fn singlet_with_iris(iris: Diameter) -> Design {
  from_radii([(50.0, 3.0, 20.0, 1.5), (0.0, 10.0, 20.0, 1.0), (0.0, 88.0, iris, 1.0)])
}

// Its iris is near the focus, so a weaker lens gets less light through it.
pub fn narrowing() -> Design {
  from_radii([(50.0, 3.0, 20.0, 1.5), (0.0, 78.0, 20.0, 1.0), (0.0, 20.0, 1.0, 1.0)])
}

// A glass rod with a rounded end, which focuses inside the glass. It has no second surface, so it
// loses none of the light that it takes.
pub fn rod(radius: F64 = 50.0) -> Design { from_radii([(radius, 150.0, 10.0, 1.5)]) }

// One surface that is a whole hemisphere, so it bulges beyond its rim at any slant.
pub fn dome() -> Design { from_radii([(5.0, 14.0, 10.0, 1.8)]) }

// Level rays arrive out to a height of 10 / 1.5, are reflected out to 8, and are blocked out to 10.
pub fn reflecting() -> Design {
  from_radii([(0.0, 10.0, 20.0, 1.5), (-10.0, 5.0, 16.0, 1.0)])
}

pub fn window() -> Design { from_radii([(0.0, 3.0, 10.0, 1.5), (0.0, 50.0, 20.0, 1.0)]) }

// The textbook Cooke triplet, of 50 mm at f/5, in green light.
pub fn triplet() -> Design {
  from_radii([
    (22.01359, 3.258956, 19.0, 1.6226),
    (-435.76044, 6.007551, 19.0, 1.0),
    (-22.21328, 0.999975, 10.0, 1.62366),
    (20.29192, 4.750409, 7.6, 1.0),
    (79.6836, 2.952076, 15.0, 1.6226),
    (-18.39533, 42.20778, 15.0, 1.0),
  ])
}

// The triplet with an iris of this width as its surface 4. At 2.4 mm, that's about f/16.
pub fn stopped_down(iris: Diameter) -> Design {
  var surfaces = triplet().surfaces
  surfaces.insert(4, Surface {
    curvature: 0.0,
    gap: surfaces[3].gap - 1.0,
    opening: iris,
    index: 1.0,
  })

  surfaces[3].gap = 1.0
  Design { surfaces }
}

// The textbook double Gauss, of 100 mm. With an iris of 5.4 mm, it's at f/11.
pub fn double_gauss(iris: Diameter) -> Design {
  from_radii([
    (54.15325, 8.74666, 58.5, 1.60738),
    (152.52192, 0.5, 56.3, 1.0),
    (35.95062, 14.0, 48.6, 1.62041),
    (0.0, 3.77697, 42.6, 1.60342),
    (22.26992, 14.25306, 29.9, 1.0),
    (0.0, 12.42813, iris, 1.0),
    (-25.68503, 3.77697, 26.4, 1.60342),
    (0.0, 10.83393, 33.0, 1.62041),
    (-36.98022, 0.5, 37.9, 1.0),
    (196.41733, 6.85817, 42.7, 1.62041),
    (-67.14755, 57.31454, 43.3, 1.0),
  ])
}

// With an iris of 3 mm, this is at f/2.4.
pub fn fisheye(iris: Diameter) -> Design {
  from_radii([
    (30.0, 2.0, 52.0, 1.8),
    (12.0, 9.0, 23.8, 1.0),
    (25.0, 1.5, 22.0, 1.8),
    (6.0, 9.0, 11.8, 1.0),
    (0.0, 1.0, iris, 1.0),
    (30.0, 3.0, 9.0, 1.7),
    (-8.0, 0.2, 9.0, 1.0),
    (14.0, 3.0, 11.0, 1.7),
    (-30.0, 12.0, 11.0, 1.0),
  ])
}

// A lens with so much aberration that a ring of light is bent through its iris, around the central
// patch. The ring shrinks as the iris nears the paraxial focus, at a gap of 34.67.
pub fn ringed(iris: Diameter, gap: F64) -> Design {
  from_radii([(20.0, 8.0, 30.0, 1.5), (0.0, gap, 30.0, 1.0), (0.0, 5.0, iris, 1.0)])
}

// Turns generated numbers into a design with steep curves, which loses many of its rays.
pub fn wild(rows: [(i8, u8, u8, u8)]) -> Design {
  from_radii(rows.map(((bend, gap, opening, glass)) => {
    radius = if bend == 0 { 0.0 } else { 1280.0 / F64(bend) }
    (radius, F64(gap) / 10.0, 19.9 - F64(opening) / 16.0, 1.0 + F64(glass) / 64.0)
  }))
}

// Plans a study. As in a call, a single entry of `tolerances` is for every surface.
pub fn plan(
  design: Design,
  tolerances: [Tolerances],
  rays: RaysPerAngle,
  is_aimed: Bool,
  angles: FieldAngles = [0.0],
  max_blur: BlurLimit = 1.0,
  min_light_percent: Percent = 90,
  seed: Int = 1,
) -> Plan {
  by_surface = if tolerances is [shared] {
    List.filled(design.surfaces.size, shared)
  } else {
    copy tolerances
  }

  goal = Goal { max_blur, min_light_percent }
  Plan.of(design, Beam.new(design, rays, angles, is_aimed), by_surface, seed, goal)
}

// A small plan whose trials reach every verdict.
pub fn mixed_plan(seed: Int, design: Design = snug_singlet()) -> Plan {
  plan(design, [sloppy], rays: 40, is_aimed: false, max_blur: 0.003, seed: seed)
}

// With these, some snug singlets are too dark, and some have a blur of over 0.003.
pub const sloppy: Tolerances = Tolerances { curvature: 0.004, decenter: 0.4 }

// Returns tolerances by which every surface is perfect, but for this one.
pub fn only_at(design: Design, surface: Int, limits: Tolerances) -> List<Tolerances> {
  List.filled_by(design.surfaces.size, i => if i == surface { limits } else { Tolerances {} })
}

pub fn approach(lens: Lens, stop: Int, degrees: F64) -> Approach {
  direction = Vector { x: 0.0, y: degrees.to_radians().sin(), z: degrees.to_radians().cos() }
  Approach {
    faces: lens.faces[..stop + 1],
    outline: Outline.of(lens.faces[0], direction),
    direction,
  }
}

// Returns the points of a square grid that lie in a beam, which is this many of them wide.
pub fn grid(width: Size) -> List<Point> {
  List
    .filled_by(width * width, i => {
      Point { x: F64(2 * (i % width) + 1 - width), y: F64(2 * (i / width) + 1 - width) }.times(
        1.0 / F64(width)
      )
    })
    .filter(point => point.x * point.x + point.y * point.y < 1.0)
}
