# Notes

## Rules that must always hold
1. Every ray that is launched is counted exactly once: as arrived, blocked or internally reflected.
   A lens never gets more rays than I asked for, even if it can't be aimed at. Rays that only find
   the aim aren't counted.
2. The same seed gives me the same pass count, however my calls and other people's interleave.
3. A handle means the design that I created until I release it, and never means another one.
   Releasing it never disturbs a study that is already using it.
4. My quick calls are answered while studies run.
5. An answer is about the design that I named, and a study has the settings that I gave. A call that
   leaves out `rays` or `aim` answers exactly as if I had given 2000 or true.
6. The focal length and the blur are those that the laws of optics give.
7. Aiming changes where my rays are spent, and never what is measured. An aimed `blur` gives the
   light and the blur that the wide beam would with unlimited rays, apart from sampling.
8. A lens that is too blurred, too dark or can't be focused is never counted as passing. Whether
   it's too dark depends on the area of light that arrives, by one rule with or without `aim`, so
   aiming never passes a lens that has lost more light than I allow.
9. A study starts only if at least 40 rays get through my design at every angle, and is never
   refused as `too_few_rays` when they do.
10. A ranking never puts a surface ahead of one that needs more care, except where few unaimed rays
    misorder them, as README.md says.
11. Moving a wide, flat filter along the axis, in front of a lens, adds no blur and loses no light.
    With `aim` false that's exact, at any angle and even with few rays. With `aim` true, it holds
    but for the aim's own error, within the limits that README.md gives.
12. `set_f_number` alters one opening, and never a curvature, a gap or an index. When it succeeds,
    `focus` gives the f-number that I asked for, to one part in a billion, so I never get a slower
    lens without being told.

## Other rules that a user would notice
### Rays and beams
- A ray is blocked if it misses a surface, meets it outside its opening or on the far half of its
  sphere, or is bent away from the sensor. The sensor has no edge. Only total reflection counts.
- Rays meet the surfaces in the order listed, even where two surfaces cross or an error makes a gap
  negative.
- At a steep angle, a convex first surface bulges out beyond its rim. The wide beam is widened to
  cover it, so some rays miss the lens and count as blocked.
- With `aim` false, moving a stop sideways lets the same number of rays through, while it stays
  inside the beam. The rays follow it paraxially, so strong aberration can still gain or lose one at
  its edge.
- A filter is any run of surfaces with a curvature of exactly 0 that comes before the first curved
  one and the stop. Unaimed rays don't allow for any other gap.
- An imagined lens is aimed at through the surface that is its design's stop, even if its errors
  make another opening the narrowest.
- An aimed light is up to about 0.1% over, and varies by about a part in 100,000 with where the lens
  stands.
- Aiming finds no light that the wide beam lacks, such as what a concave first surface's rim shades.

### Focus and f-number
- A design whose focal length would be over 10^12 mm is afocal.
- Two openings only tie for the stop if their beams' widths are equal in floating point.
- At the very end of its range, `set_f_number` stops a rounding error short of a tie that the stop
  would lose, so the next call adjusts the same surface.
- An f-number that is beyond the end of the range by under one part in a billion gets that end.
- `set_f_number` gives a new handle even if the design has that f-number already.

### Studies
- A gap's error moves all the later surfaces. An index of exactly 1 is air, and has no error.
- With the same seed, a longer study begins with a shorter one's trials, and changing one tolerance
  leaves the other errors as they were.
- A lens with just the light that was asked for passes. To allow for rounding, it may be short by
  one part in 10^12.
- A study with several faults is refused for the first of these: a field that can't be read
  (`bad_call`), `server_full`, `no_such_design`, the wrong number of tolerances (`bad_call`),
  `too_few_rays`, `no_focus` and `too_many_studies`.
- A study's ray counts cover its trials, and not the rays that were traced to rank its surfaces.
- Surfaces that are close in a ranking may swap with the number of rays. A harmless error may get a
  `blur_growth` near 10^-17 from rounding, and be named as `worst_flaw`.

### Connections
- A last line with no newline isn't a call, and gets no reply.
- A field that a call doesn't have is refused, so a misspelled setting can't go unnoticed.
- A connection's studies share one thread. They pause while their client isn't reading, and it's
  dropped after a minute of that.
- A connection is dropped after a silent minute, unless it has ever created a design. A line that
  stalls partway for a minute drops it too.
- A shutdown doesn't wait for studies.
