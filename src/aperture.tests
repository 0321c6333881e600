import ./samples

fn f_number_of(design: Design) -> F64 {
  paraxial.focus(design)?.f_number else panic("the design is afocal")
}

// Returns the f-number that is offered in place of one that is out of reach.
fn nearest(design: Design, f_number: FNumber) -> F64 {
  _ = set_f_number(design, f_number) catch :out_of_reach(offered) { return offered }
  panic("it's within reach")
}

test "a singlet's first surface is narrowed, whether it converges or diverges" {
  adjusted = set_f_number(each(samples.singlet(), samples.diverging()), 20.0)
  expect adjusted.stop == 0 and adjusted.opening == 5.0 and f_number_of(adjusted.design) == 20.0
}

test "a singlet's range ends at its second surface, and at the least opening" {
  adjusted = set_f_number(samples.singlet(), 9.0)
  expect adjusted.opening.is_near(11.1111, 0.00005)
  expect nearest(adjusted.design, 8.0).is_near(8.909, 0.0005)
  expect nearest(adjusted.design, 200_000.0).is_near(100_000.0, 1e-6)
}

test "the double Gauss's iris is closed, and opened again until another surface is in the way" {
  var design = samples.double_gauss(20.0)
  for (f_number, opening) in [(11.0, 5.426), (4.0, 14.9215), (2.5, 23.8744)] {
    adjusted = set_f_number(design, f_number)
    expect adjusted.stop == 5 and adjusted.opening.is_near(opening, 0.00005)
    expect adjusted.design == samples.double_gauss(adjusted.opening)
    design = adjusted.design
  }

  expect nearest(design, 2.0).is_near(2.248, 0.0005)
}

test "it's the stop that is adjusted, even if the design has an iris" {
  adjusted = set_f_number(samples.double_gauss(60.0), 8.0)
  expect adjusted.stop == 4 and adjusted.opening.is_near(8.40233, 0.000005)
}

test "an opening is never wider than its sphere, or than 10,000" {
  ball = set_f_number(samples.from_radii([(5.0, 15.0, 4.0, 1.5)]), 1.25)
  expect ball.opening.is_near(8.0, 1e-12) and nearest(ball.design, 0.9).is_near(1.0, 1e-12)
  expect set_f_number(ball.design, 1.0).opening.is_near(10.0, 1e-12)
  expect nearest(samples.from_radii([(50_000.0, 1.0, 4.0, 1.5)]), 5.0).is_near(10.0, 1e-12)
}

test "an afocal design has no f-number to set" {
  expect set_f_number(samples.window(), 8.0) fails :afocal
}

test "an end of the range is reached from within one part in a billion, and from no further" {
  (end, outward) = each((98.0 / 11.0, -1.0), (100_000.0, 1.0))
  expect f_number_of(set_f_number(samples.singlet(), end * (1.0 + outward * 0.99e-9)).design)
    .is_near(end, end * 1e-14)
  expect nearest(samples.singlet(), end * (1.0 + outward * 1.01e-9)).is_near(end, end * 1e-14)
}

test "the least and greatest numbers are out of reach" {
  expect nearest(samples.singlet(), F64.from_bits(1)).is_near(8.909, 0.0005)
  expect nearest(samples.singlet(), F64.max_value()).is_near(100_000.0, 1e-6)
}

test "an iris that is opened as far as an earlier one stays the stop, so it can be closed again" {
  rows = [(0.0, 1.0, 10.0, 1.0), (0.0, 1.0, 5.0, 1.0), (50.0, 3.0, 20.0, 1.5)]
  wide_open = set_f_number(samples.from_radii(rows), 10.0)
  expect wide_open.stop == 1 and wide_open.opening.is_near(10.0, 1e-14)
  expect set_f_number(wide_open.design, 20.0).design == samples.from_radii(rows)
}

test "a stop that ties with a later opening can be narrowed or left alone, but not widened" {
  design = samples.from_radii([(0.0, 1.0, 10.0, 1.0), (50.0, 3.0, 10.0, 1.5)])
  expect set_f_number(design, 10.0).design == design and set_f_number(design, 20.0).opening == 5.0
  expect nearest(design, 9.0).is_near(10.0, 1e-14)
}

// Works out the least and greatest f-numbers, with a ray trace of its own. The stop can be from
// 0.001 to 10,000 wide, so long as it fits its sphere and lets no wider a beam in than any other
// opening.
fn range_of(design: Design, stop: Int) -> (F64, F64) {
  var height = 1.0, slope = 0.0, index = 1.0, widest_beam = F64.infinity(), narrowest_beam = 0.0
  for i, surface in design.surfaces {
    widest = if i == stop { min(10_000.0, 2.0 / surface.curvature.abs()) } else { surface.opening }
    widest_beam = min(widest_beam, widest / height.abs())
    if i == stop { narrowest_beam = 0.001 / height.abs() }
    slope = (index * slope - height * surface.curvature * (surface.index - index)) / surface.index
    height += slope * surface.gap
    index = surface.index
  }

  focal_length = 1.0 / (index * slope).abs()
  (focal_length / widest_beam, focal_length / narrowest_beam)
}

test "any design can be set, again and again, to just the f-numbers in its range" (
  rows: [(i8, u8, u8, u8); 5],
  count: u8,
  turns: [i8; 4],
) {
  original = samples.wild(rows[..1 + Int(count) % 5])
  stop = paraxial.focus(original)?.stop else return
  (least, greatest) = range_of(original, stop)

  var design = original
  for turn in turns {
    // This asks for each end exactly, and for numbers on both sides of it.
    asked = (if turn % 2 == 0 { least } else { greatest }) * F64(1.2).powi(Int(turn) / 2)
    is_in_range = least <= asked <= greatest
    granted = if is_in_range { asked } else { nearest(design, asked) }
    expect granted.is_near(asked.clamp(least, greatest), granted * 1e-9)

    adjusted = set_f_number(design, granted)
    design = adjusted.design
    expect f_number_of(design).is_near(granted, granted * 1e-9)
    expect adjusted.stop == stop and paraxial.stop(design).surface == stop
    expect design.surfaces.size == original.surfaces.size
    for i, surface in original.surfaces {
      expect design.surfaces[i]
        == if i == stop { Surface { ..surface, opening: adjusted.opening } } else { surface }
    }
  }
}

test "an f-number that a typed-in opening gives is never out of reach" (
  rows: [(i8, u8, u8, u8); 5],
  size: u8,
) {
  design = samples.wild(rows)
  stop = paraxial.focus(design)?.stop else return
  var typed = design.surfaces
  typed[stop] = Surface { ..typed[stop], opening: max(0.001, F64(size) / 13.0) }

  // With the wider of these openings, another surface has become the stop.
  f_number = f_number_of(Design { surfaces: typed })
  expect f_number_of(set_f_number(design, f_number).design).is_near(f_number, f_number * 1e-9)
}
