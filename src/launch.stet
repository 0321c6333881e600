// Decides where a beam's rays start: in an aimed fan if there is one, and else in the wide beam.
import ./aim
import ./approach { Approach }
import ./beam { Beam }
import ./lens { Lens }
import ./outline { Outline }
import ./vector { Vector }

// The share of the wide beam that some rays are spread over. Each of them weighs that much in a
// blur.
pub type Coverage = F64 where 0.0 < it <= 1.0

// Whether these rays are the wide beam's own. Their coverage tells, because `aim.find` only gives a
// fan that is smaller than the wide beam.
pub fn is_wide_beam(coverage: Coverage) -> Bool { coverage == 1.0 }

// Where the rays from one direction are launched.
pub data Launch {
  points: List<Vector>,  // one on each ray
  area: F64,             // that they're spread over, measured square to the beam
  coverage: Coverage,
}

// A distant light fills an opening wherever it is, so the rays are launched at the lens as it was
// made, and not as it was designed.
pub fn Launch.of(beam: Beam, lens: Lens, direction: Vector) -> Launch {
  claim result.points.size == beam.points.size
  claim beam.is_aimed or result.coverage == 1.0

  outline = Outline.of(lens.faces[0], direction)
  approach = Approach { faces: lens.faces[..beam.stop + 1], outline, direction }
  (pattern, coverage) = if beam.is_aimed and aim.find(approach) is some(fan) {
    (fan.spread(beam.points.size), fan.coverage())
  } else {
    (beam.anchor.place(beam.points, lens, outline, direction), 1.0)
  }

  Launch {
    points: pattern.map(point => outline.at(point)),
    area: outline.area() * coverage,
    coverage,
  }
}
