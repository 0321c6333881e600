# Reviews

## 2027-01-09, at dfa1b3b
One bug, in rankings. Two gaps are for the owner to decide, and the first gives a wrong pass count
for an ordinary lens. Surfaces are written as (curvature, gap, opening, index). Each study below has
seed 1 and 1000 trials, and unless it says otherwise, the default 256 rays and no `aim`.

### Bug: a ranking puts a surface whose error is harmless first
- **Input.** Put a flat filter in front of README.md's singlet: (0, 2, 24, 1.5), (0, 3, 24, 1),
  (0.02, 3, 10, 1.5), (0, 98, 11, 1). Study it with `angles` `[0,10]`, `max_blur` 0.082 and
  `tolerances` `[{},{"gap":0.5},{"tilt":0.03},{"tilt":0.03}]`.
- **Right answer.** Surface 3 comes first, with a `blur_growth` of 0.00028, then surface 2 with
  0.00006, and then the filter's two with none. The light is parallel there, and the filter is far
  wider than it needs, so its distance from the lens can't matter. A separately written tracer gives
  a blur of 0.081503 at gaps of 2.5, 3 and 3.5. With `aim`, the server puts 3 and 2 first too.
- **What it did.** It put surface 1 first, with a `blur_growth` of 0.0021 and `gap` as its
  `worst_flaw`. That's over seven times the growth of the surface that really needs care. With the
  filter's gap as the only tolerance, it also fails 77 lenses as too blurred, though each is as sharp
  as the design, which passes.

This breaks rule 9 of NOTES.md, which only lets close surfaces swap. It isn't confined to the limit of
40 arrivals: with a filter 14 wide, 130 arrive, and surface 1 is still first, with 0.00091. With 1000
rays, both lenses get the right first surface. Rule 13 keeps the numbers of calls without `aim` as
they were, so it may stand in the way of a fix.

### For the owner to decide
1. **The default rays can misjudge a camera lens's blur by 13%, and its pass count several times
   over.** README.md says that a trial can misjudge a lens, so this isn't listed as a bug. But it only
   warns of wrong light, and doesn't say how many rays a blur needs. Is a warning enough, or should a
   study need more than 40 arrivals, or say how sure it is? Both cases use TICKET.md's double Gauss,
   the tolerances of its case 3, and `angles` `[14]`.
   - *Blurred lenses pass.* At f/2.8, 89 rays arrive, and the blur is given as 0.00804. It's really
     0.00929. With `max_blur` 0.009, 578 pass, against 166 with `aim` and 10,000 rays. With no
     tolerances, all 1000 pass, and none should.
   - *Good lenses fail.* At f/2.5, 102 arrive, and the blur is given as 0.0168. It's really 0.0153.
     With `max_blur` 0.016, 194 pass, against 544.
   - `aim` helps, but with 256 rays those counts are still 205 and 644.
2. **Other callers' largest studies slow a small one far beyond its share.** A study of the tests'
   triplet takes 0.03 s alone, on 4 cores. It took 10 s while 16 connections studied 64 surfaces with
   80,000 rays, and 64 s with 64 of them. Beside 16 studies of the double Gauss, it took 0.2 s. Quick
   calls stayed quick, and only they are promised. Does that need a limit?

### What was tried, on the built server
The last review checked blurs and `set_f_number`, so this one looked at what studies say, and at how
connections end.
- The rankings of about 440 studies of singlets, achromats, triplets and double Gausses, against a
  separately written tracer that integrates over the light. With `aim`, the first surface was always
  the worst or within about 2% of it. Without it, at 256 rays, 5 of 392 led with a surface that has
  under half the worst one's growth.
- Six studies of 4000 rays, with errors of every kind and tilts up to 5 degrees, against 2000 lenses
  each that were drawn and traced separately. The counts agreed, within chance.
- Seeds at both ends of their range, reports at odd intervals, a 17th study, canceling twice, 3000
  calls sent during a study, CRLF, a blank line, a cut-off last line, and a reader that waits 10 s.
- A connection with 256 of the largest designs and 16 of the largest studies, which took 26 MB. A
  study stopped using the processor after its client closed or reset the connection.
- A blur took about 0.1 s at most while 64 or 300 connections ran the largest studies. A shutdown
  with 16 of them took 0.02 s, and told each. With 300, it ran into its limit of 4 s.

## 2027-01-08, at 4aa353a
No bug found. Two gaps are for the owner to decide, and the first can give a wrong pass count.

### What was tried, on the built server
- About 5,800 blurs of random lenses, aimed and not, at up to 89 degrees, against a separately
  written ray tracer. The light agreed, and so did all but 7 blurs, in four lenses with wild rays.
- About 220,000 `set_f_number` calls, on designs of up to 64 surfaces with numbers at their limits.
  Each success gave that f-number, and the `focus` of a typed-in lens. Each nearest f-number could
  be asked for, and one just beyond it couldn't. No blur or study of those designs panicked.
- Studies with and without `aim`: a double Gauss from f/2.8 to f/11, a triplet with just 40 arrivals,
  and 585 random lenses. Their pass counts agreed closely. In 5,800 aimed studies with tiny
  tolerances, no lens was too dark.
- Odd JSON, a line at the limit, a stranger's handle, the 257th handle, a call sent a byte at a time
  during a study, a stalled line, and a silent minute. A blur took under 5 ms while 16 other
  connections ran aimed studies of 64 surfaces and 80,000 rays.

### For the owner to decide
Surfaces are written as (curvature, gap, opening, index). Each study has seed 1 and 1000 trials.

1. **Without `aim`, a curvature error in a nearly hemispherical front is taken for a change in
   light.** You chose that such a study compares counts of rays, so this isn't listed as a bug. But
   NOTES.md only warns of tilt, and more `rays` don't help. Should it be mended, refused or left?
   - *Good lenses fail.* Study the ball (0.1, 10, 19.6, 1.33), (0, 10, 6, 1.33), (-0.1, 10, 19.6, 1)
     with 10,000 rays, angles 0 and 55, `max_blur` 1 and a curvature tolerance of 0.002. It calls 35
     too dark, and says that surface 0 ruins the lens. With both outer openings at 19.8, it calls 110
     too dark. All 1000 should pass, as they do with `aim`. Typing in a first curvature of 0.102 cuts
     the arrivals at 55 degrees from 1114 to 980, while the true light stays at 28.8.
   - *Dark lenses pass.* Widen both to 20, and use angle 55 alone and `max_blur` 10. Give only
     surface 0 tolerances: curvature 0.002 and index 0.1. Then 589 pass and 56 are too dark. With
     `aim`, 476 pass and 169 are too dark.
2. **With `aim`, a `min_light_percent` of 100 fails lenses that lose next to no light,** as NOTES.md
   says. Take TICKET.md's double Gauss with its iris at 5.4, 2400 rays and `max_blur` 1, and give only
   the iris a tolerance, a decenter of 0.02. With `aim`, 37 are too dark, and without it none is.
   Should the comparison allow for the aim's own error?

The gaps that you have already settled behave as they're described: crossed faces, a tilt's
foreshortening, and the discount for a lens that can't be aimed at. `set_f_number` can now cross a
lens's faces for you, with no warning: (0.02, 3, 10, 1.5), (0, 98, 40, 1) set to 2.5 gets an opening
of 40, though its faces meet at a diameter of 34.
