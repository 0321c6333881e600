# Reviews

## 2027-01-08, at 4aa353a
No bug found. Two gaps are for the owner to decide, and the first can give a wrong pass count.

### What was tried, on the built server
- About 5,800 blurs of random lenses, aimed and not, at up to 89 degrees, against a separately
  written ray tracer. The light agreed, and so did all but 7 blurs, in four lenses with wild rays.
- About 220,000 `set_f_number` calls, on designs of up to 64 surfaces with numbers at their limits.
  Each success gave that f-number, and the `focus` of a typed-in lens. Each nearest f-number could
  be asked for, and one just beyond it couldn't. No blur or study of those designs panicked.
- Studies with and without `aim`: a double Gauss from f/2.8 to f/11, a triplet with just 40 arrivals,
  and 585 random lenses. Their pass counts agreed closely. In 5,800 aimed studies with tiny
  tolerances, no lens was too dark.
- Odd JSON, a line at the limit, a stranger's handle, the 257th handle, a call sent a byte at a time
  during a study, a stalled line, and a silent minute. A blur took under 5 ms while 16 other
  connections ran aimed studies of 64 surfaces and 80,000 rays.

### For the owner to decide
Surfaces are written as (curvature, gap, opening, index). Each study has seed 1 and 1000 trials.

1. **Without `aim`, a curvature error in a nearly hemispherical front is taken for a change in
   light.** You chose that such a study compares counts of rays, so this isn't listed as a bug. But
   NOTES.md only warns of tilt, and more `rays` don't help. Should it be mended, refused or left?
   - *Good lenses fail.* Study the ball (0.1, 10, 19.6, 1.33), (0, 10, 6, 1.33), (-0.1, 10, 19.6, 1)
     with 10,000 rays, angles 0 and 55, `max_blur` 1 and a curvature tolerance of 0.002. It calls 35
     too dark, and says that surface 0 ruins the lens. With both outer openings at 19.8, it calls 110
     too dark. All 1000 should pass, as they do with `aim`. Typing in a first curvature of 0.102 cuts
     the arrivals at 55 degrees from 1114 to 980, while the true light stays at 28.8.
   - *Dark lenses pass.* Widen both to 20, and use angle 55 alone and `max_blur` 10. Give only
     surface 0 tolerances: curvature 0.002 and index 0.1. Then 589 pass and 56 are too dark. With
     `aim`, 476 pass and 169 are too dark.
2. **With `aim`, a `min_light_percent` of 100 fails lenses that lose next to no light,** as NOTES.md
   says. Take TICKET.md's double Gauss with its iris at 5.4, 2400 rays and `max_blur` 1, and give only
   the iris a tolerance, a decenter of 0.02. With `aim`, 37 are too dark, and without it none is.
   Should the comparison allow for the aim's own error?

The gaps that you have already settled behave as they're described: crossed faces, a tilt's
foreshortening, and the discount for a lens that can't be aimed at. `set_f_number` can now cross a
lens's faces for you, with no warning: (0.02, 3, 10, 1.5), (0, 98, 40, 1) set to 2.5 gets an opening
of 40, though its faces meet at a diameter of 34.
