# Lens Design Calculator

A camera lens is a row of curved glass surfaces, and no workshop makes them perfectly. This program
tells a lens designer what share of the lenses that are made will still be good enough, and which
surface most needs care. It does so by tracing rays of light, and it also gives a lens's focal
length, f-number and blur.

It's a server, which you talk to in lines of JSON over TCP. Its main job has three steps:
1. You describe a *design* by listing its surfaces. The server gives you a number for it, called a
   *handle*, which you use in later calls.
2. You ask for a *study* of the design, and give its *tolerances*, which are the largest errors that
   the workshop may make. The server imagines many lenses with random errors, refocuses each, and
   counts those that are sharp and bright enough. Each imagined lens is a *trial*.
3. You read the share that passed, and the study's *ranking*, which lists the surfaces by how much
   harm their errors do.

## A first study
Build the server and start it. It saves nothing, and has no sign-in or encryption, so listen only
where you trust the callers.

    stet build
    tmp/main --listen 127.0.0.1:9000

Then run this with Python 3, in another terminal. It describes a *singlet*, which is one piece of
glass. This one is 10 mm wide in front, where its radius is 50 mm, and has a flat back. The study
imagines a thousand of them, with each surface's curvature off by up to 0.001 and its tilt by up to
half a degree, both sideways and up or down. A lens is sharp enough if it blurs a distant point of
light by no more than 0.003 mm.

```python
import json
import socket

surfaces = [
    {"curvature": 0.02, "gap": 3, "opening": 10, "index": 1.5},  # the front, then 3 mm of glass
    {"curvature": 0, "gap": 98, "opening": 11, "index": 1},      # the back, then 98 mm of air
]
calls = [
    {"id": 1, "call": "create", "surfaces": surfaces},
    {"id": 2, "call": "focus", "design": 1},  # A connection's first design is number 1.
    {"id": 3, "call": "study", "design": 1, "seed": 7, "trials": 1000, "report_every": 500,
     "max_blur": 0.003, "tolerances": [{"curvature": 0.001, "tilt": 0.5}]},
]

server = socket.create_connection(("127.0.0.1", 9000))
for call in calls:
    server.sendall(json.dumps(call).encode() + b"\n")
for line in server.makefile():
    print(line, end="")
    if json.loads(line)["type"] in ("finished", "error"):
        break
```

It prints these replies, where … stands for digits and fields that are left out here.

```text
{"type":"created","id":1,"design":1}
{"type":"focus","id":2,"focal_length":100,"back_focus":98,"stop":0,"f_number":10}
{"type":"started","id":3,"study":1,"nominal_blur":0.00243…}
{"type":"ranking","id":3,"surfaces":[{"surface":0,…,"blur_growth":0.00039…,"worst_flaw":"curvature"},{"surface":1,…,"blur_growth":0.00020…}]}
{"type":"progress","id":3,"tried":500,"passed":453,"too_blurred":47,"too_dark":0,"share_passed":0.906,…}
{"type":"finished","id":3,"tried":1000,"passed":917,"too_blurred":83,"too_dark":0,"share_passed":0.917,…}
```

- The design is a 100 mm lens at f/10. Made perfectly, it has a blur of 0.00243 mm, which is its
  `nominal_blur`.
- **About 92% of the lenses pass.** That's 917 of the 1000, and the other 83 are too blurred. The
  same `seed` always gives the same count, and another seed imagines other lenses.
- **The front, surface 0, most needs care,** since it comes first in the ranking. Its errors can add
  about 0.0004 mm of blur, which is twice what the back's can. Its `worst_flaw` is its curvature, so
  that's the tolerance to tighten first.

These answers come from a sample of rays, so read "How far off an answer can be" before you rely on
one.

## The protocol
Each call and each reply is one line of JSON, and a call can have 64 KiB. A call's `id` is any
signed 64-bit integer, and comes back in its replies. Calls are answered in order, and the later
replies of studies come in between. Lengths are in millimeters, and angles in degrees.

| `call` | Its fields | The `type` of its reply |
|-|-|-|
| `create` | `surfaces` | `created`, with the handle in `design` |
| `release` | `design` | `released` |
| `focus` | `design` | `focus`, with the paraxial `focal_length`, `back_focus`, `stop` and `f_number`, or else `afocal` |
| `set_f_number` | `design` and `f_number` | `f_number_set`, with a new handle in `design`, the `stop` and its new `opening` |
| `blur` | `design`, and optionally `rays`, `angles` and `aim` | `blur` |
| `study` | see below | `started`, `ranking`, any number of `progress`, and `finished` |
| `cancel` | `study`, the number from `started` | `canceled`, after the study's replies end with `stopped` |

Handles and studies belong to their connection, which can have 256 and 16 of them at a time. They end
with it. Studies run in the background, so you can make other calls meanwhile, and releasing a
design doesn't disturb a study of it.

### Designs
A design has 1 to 64 spherical or flat surfaces, in the order that light meets them, starting in air.

| Field | Meaning | Range |
|-|-|-|
| `curvature` | 1 / radius, positive if the center lies toward the sensor | -2 to 2 |
| `gap` | to the next surface, or from the last one to the sensor | 0 to 10,000 |
| `opening` | the clear diameter, which can't be wider than the sphere | 0.001 to 10,000 |
| `index` | the refractive index of what fills the gap, where 1 is air | 1 to 5 |

For an iris, list a flat surface with air on both sides. There is one wavelength, so a glass has one
index.

A `focus` is *paraxial*, which means that it follows rays that stay close to the axis. Its
`back_focus` is the distance from the last surface to the focal point. A design is *afocal* if it
has no such point, as with a window or a telescope.

The `stop` is the surface, numbered from 0, whose opening lets the narrowest level paraxial beam into
the lens (the first, in a tie). The `f_number` is the focal length, without its sign, over that beam's
diameter.

Nothing checks for crossed faces or a negative thickness, in a design or in an imagined lens. A lens
that can't be made is neither refused nor failed for that, and `set_f_number` may widen a lens until
its faces cross.

### Blur
For each of 1 to 8 `angles` from the axis (-89 to 89, by default `[0]`), a parallel beam of `rays`
rays (3 to 10,000, by default 2000) is traced. With `aim` false, it covers the first surface evenly.
That's the *wide beam*. With `aim` true, which is the default, it covers just the part of that which
passes the stop, as "Aiming" explains. The reply has:
- `rays`: how many were `launched`, and how many `arrived`, were `blocked` or were `reflected`.
- `arrived_by_angle`. If few arrive, launch more, and leave `aim` true.
- `light_by_angle`: the area of the incoming light that arrives, in square millimeters, measured
  square to the beam. It's 0 where nothing arrives.
- `at_sensor` and `at_best_focus`, each with the sensor's `distance` from the last surface, the
  `blur` and the `blur_by_angle`. A blur is the RMS distance of the rays from the center of their
  own angle's spot. The best focus is the one flat plane with the least blur over all the angles.
  There, and in the overall `blur`, each angle weighs the share of its wide beam that would arrive.

Both spots are null if fewer than three rays arrive at some angle. `at_best_focus` is also null if the
rays don't converge behind the lens.

### Studies
| Field | Meaning |
|-|-|
| `design`, `rays`, `angles`, `aim` | as for `blur` |
| `seed` | a signed 64-bit integer |
| `trials` | how many lenses to imagine, from 1 to 10,000,000 |
| `tolerances` | a list with one entry for each surface, or a single entry for them all |
| `max_blur` | the most blur that passes, at each lens's own best focus |
| `min_light_percent` | the share of the design's light that must still arrive at each angle, from 0 to 100, by default 90 |
| `report_every` | the number of trials between reports, by default a tenth of them |

An entry of `tolerances` may have a `curvature` (up to 1), `gap` (100), `index` (0.5), `decenter`
(100) and `tilt` (10). Each is 0 if it's left out. Every error is drawn evenly from minus to plus its
tolerance, and decenter and tilt are drawn once for x and once for y. Each surface has its own errors,
even the two sides of one glass, so a study can't describe a well-made element that is badly mounted.

`progress`, `finished` and `stopped` have the running totals: `tried`, `passed`, `too_blurred`,
`too_dark`, `share_passed` (once a lens has been tried) and `rays`. Each lens gets one verdict:
- It's too dark if, at some angle, its rays show less light than `min_light_percent` asks for. It's
  also too dark if fewer than three rays arrive there, even if that setting is 0.
- Otherwise, it's too blurred if it has no best focus, or more blur there than `max_blur`.
- Otherwise, it passes.

Studies share the server's processors, and there's no limit on how much other callers' largest
studies can slow yours. It can be a hundredfold or more. Only quick calls stay quick.

A client that closes its sending side still gets its studies' results, along with a
`{"type":"working"}` about once a second.

### How a study judges light
Light is measured by counting rays, so a study needs at least 40 to arrive at every angle through
the design with no errors. These are the counts that `blur` gives in `arrived_by_angle`, for the
same `rays`, `angles` and `aim`. With fewer, it's refused as `too_few_rays`, even if
`min_light_percent` is 0 or the design has no focus. The message gives the first angle with the
fewest arrivals, and how many it had. Raise `rays`, or set `aim` if it was false, and ask again. An
imagined lens may pass with fewer than 40.

Whatever `aim` is, the same seed imagines the same lenses, and each gets a beam that fits it as it
was made. In trials and in the ranking, its light is compared, as an area, with the design's
`light_by_angle`. So a lens whose errors narrow its beam, or tilt it away from the light, can be too
dark even if every ray arrives.

Light can't be measured finely enough to ask for all of it. So a `min_light_percent` of 100 is
judged as 99.5, whatever `aim` is. Every other percentage means just what it says.

### Rankings
`ranking` lists the `surfaces`, numbered from 0, beginning with the one that most needs care. To
rank them, each error is tried alone at both ends of its tolerance. `blur_growth` is the root sum of
squares of the blur that a surface's errors add, and `worst_flaw` names the worst of them. A surface
`ruins_lens`, and comes first, if one error can leave the lens too dark or with no focus. Ranking
takes as long as 14 trials for each surface. That's milliseconds for a triplet, and about two
minutes for the largest design and beam. With `aim`, it can be ten times that if no aim is found.

### Setting the f-number
`set_f_number` widens or narrows the opening of a design's stop until the lens has the `f_number`
that you give, which is any number above 0, to one part in a billion. Nothing else in the lens
changes. With the singlet above as design 1:

    {"id":2,"call":"set_f_number","design":1,"f_number":20}
    {"id":3,"call":"focus","design":2}
    {"id":4,"call":"set_f_number","design":2,"f_number":8}

    {"type":"f_number_set","id":2,"design":2,"stop":0,"opening":5}
    {"type":"focus","id":3,"focal_length":100,"back_focus":98,"stop":0,"f_number":20}
    {"type":"error","id":4,"code":"out_of_reach","message":"the nearest f-number that the stop can reach is 8.909090909090908"}

Carry on with the handle in the reply. It's just as if you had created the design with that opening,
and you can set its f-number again, up or down. The old handle still means the old design, so you can
hold a lens at f/4, f/8 and f/11 at once. Each counts toward the connection's 256, so release those
that you've finished with.

The call is refused for the first of these, and then changes nothing:
- `bad_call`, and then `no_such_design`.
- `no_focus`, if the design is afocal.
- `out_of_reach`, if the opening would be out of its range or wider than its sphere, or another
  surface would become the stop first. The message ends with the nearest f-number that can be
  reached, which you can ask for as it's written.
- `server_full`, and then `too_many_designs`, as for a `create`.

### Errors
An `error` has a `code` and a `message`.
- These refuse one call: `bad_call`, `no_such_design`, `no_such_study`, `too_few_rays`, `no_focus`,
  `out_of_reach`, `too_many_designs`, `too_many_studies` and `server_full`.
- These have no `id`, and close the connection: `not_a_call` (the line isn't a JSON object with an
  integer `id`), `line_too_long`, `idle`, `shutting_down` and `server_full`.

## How far off an answer can be
### A blur
A blur is measured from a sample of the light, and no number of rays is always enough. By default, a
camera lens's blur is usually right to about 0.1%, and can be off by about 1%. It's worse where few
rays arrive, as in a corner that the lens's rims almost cut off. These are roughly the worst errors
in 5,000 settings of a double Gauss, a triplet and a fisheye, against a far finer trace:

| Arrivals at an angle | By default | With `aim` false and 256 rays |
|-|-|-|
| 300 or more | 1% | |
| 100 to 300 | 2% | 15% |
| 40 to 100 | 4% | 20% |
| under 40, where a study is refused | 35% | 75% |

They aren't guarantees, and a strongly aberrated lens may do worse. A small error in the blur can
also move a pass count a long way, if many lenses are close to `max_blur`. **To check an answer, ask
again with more `rays`,** such as 10,000. If it moves by more than you can accept, don't rely on it.

### A lens's light
Light is sampled as a blur is. With 100 arrivals, each ray is 1% of it, so a tight
`min_light_percent` needs many.

A lens that gets the wide beam, because `aim` is false or it can't be aimed at, may get only a
handful of rays through. If the design's light would fill fewer than 30 of that beam's rays, n
arrivals only count as n − 2√n, so that luck doesn't pass a dark lens. That can fail a good one, and
more `rays` make it rarer.

### A ranking
**Few unaimed rays can misorder a ranking.** With `aim` false, an error slides the rays across the
lens's openings, and the luck of which ones arrive is taken for a change of blur. At 256 rays, a
surface can come first with under half the worst one's growth. Leave `aim` true, or check with more
`rays`.

A wide, flat filter in front of the lens is spared that: the rays allow for its gaps and its
index, so those add no blur and lose no light. With `aim` true, they're as harmless but for the
aim's own error. That's usually under a millionth of the blur, but one ray at a rim can make it
0.03%, or over 1% beyond 70 degrees. Very rarely, beyond 80 degrees, the move makes the aim fail.

## Aiming
A `blur` or a `study` aims its rays unless you set `aim` to false. That matters most when the stop
blocks much of the wide beam, as it does in a lens that is stopped down, a fisheye or a pinhole. This
is a singlet with an iris at f/44:

    {"id":1,"call":"create","surfaces":[{"curvature":0.02,"gap":3,"opening":20,"index":1.5},{"curvature":0,"gap":10,"opening":20,"index":1},{"curvature":0,"gap":88,"opening":2,"index":1}]}
    {"id":2,"call":"blur","design":1,"angles":[0,10],"rays":256,"aim":false}
    {"id":3,"call":"blur","design":1,"angles":[0,10],"rays":256}

    {"type":"blur","id":2,…,"arrived_by_angle":[3,4],"light_by_angle":[3.68,4.83],…}
    {"type":"blur","id":3,…,"arrived_by_angle":[256,256],"light_by_angle":[4.06,4.04],…}

Each angle's `rays` are then spread evenly over just the incoming light that passes the stop, which
is found by tracing real rays. Those that only find the aim aren't counted. Surfaces behind the stop
may still block or reflect the rest, so a corner that they cut off may need more `rays`. The light,
the blurs and the angles' weights mean what they do with `aim` false, and are only sampled better.

Finding the aim takes as long as 1,000 to 3,000 rays at each angle, or more in a fisheye. It gains
nothing if most of the wide beam arrives already. An angle uses the wide beam, with no error, if one
aim can't cover all its light, as with most rings and separate patches. Finding that out can take as
long as 70,000 rays.

**How faint a patch could go unnoticed.** The search starts with a grid of rays over the wide beam,
6.3% of its width apart. So it always notices a patch that holds a circle 9% as wide as the beam,
which is 0.8% of its area. For fainter ones, it looks closer wherever neighboring rays pass on both
sides of an opening, or bend enough that one between them might get through. That finds pinholes and
hairline rings, down to 10^-12 of the beam's width. A patch fainter than that 0.8% is missed if the
rays swerve into it with no sign in their neighbors, or if it lies right beside another. In 12,000
random, strongly aberrated lenses that could be aimed at, the aim never left out more than 0.4% of
the light that a grid of 280,000 rays found.

## What's proved, and what's tested
In short, the counting and judging are proved, and the optics are only tested.

It's proved that each ray is counted exactly once, that a study's counts depend only on its design,
seed and settings, and that releasing a design doesn't disturb a study. It's also proved that blurs,
verdicts and rankings follow from the rays that were traced. It's only tested that those rays cover
the light evenly and bend as real ones do, that the focal length is right, and that calls are read
and replies are sent correctly.

`stet prove --thorough` checks the proofs, and `stet test --thorough --scripts` runs the tests.

### Proved
The proofs cover every call that returns. They don't rule out a panic, or say how long a call takes.

Proved of calls:
- A `focus` or a `blur` is about the design that its handle names, and a blur uses the number of
  rays, the angles and the `aim` that were asked for.
- The answer to a call that succeeds has that call's `id`.
- A `set_f_number` that succeeds gives a new handle, to the design that was named with only its stop's
  opening changed. That surface is still the stop, and the reply has its number and its opening.
- A `study` starts one study, of that design, with the seed, beam, goal, trials and reports that were
  asked for, and with each surface's own tolerances.
- A study only starts if at least 40 rays get through the design at every angle, as a `blur` counts
  them. It's only refused as `too_few_rays` if fewer do, and that comes before `no_focus`.
- Once it has been read, a call is only refused for the reason that its code gives, and then it
  changes nothing. That leaves out `server_full`, since a proof can't see the server's memory. Of
  `out_of_reach`, it's only proved that the design isn't afocal, and that nothing changes.
- No call changes a running study, except a cancel that names it. So a release doesn't.
- No call loses a design, except a release that names it, and a handle never comes to mean another.

Proved of rays and blur, given where each ray starts, the area that it stands for and the path that
it takes:
- In a blur, a trial and a study's report, each ray is counted once, under its own fate. The counts
  add up to those launched, and that's the beam's size for each lens.
- An angle's light is the area that its rays were spread over, times the share of them that arrive.
- A blur is the RMS distance of all the rays that arrive from the centers of their spots, as
  src/sharpness.stet defines it in floating point. With `aim` false, every ray weighs the same. So
  a blur can't hide a wild ray: one with an nth of the weight misses by √n blurs at most, but for
  rounding.
- The best focus is where the least-squares formula puts it, and is behind the lens. That no other
  plane is sharper is only tested.

Proved of studies:
- Each error of an imagined lens is within its own surface's tolerance, and is made in that surface.
- A trial passes exactly when its lens keeps enough light at every angle, and has a best focus with
  no more than the blur allowed. It's too dark exactly when it lacks that light, or fewer than three
  rays arrive at some angle. The light is the area that its rays show, by one rule whatever `aim`
  is, less any discount for a handful of the wide beam's rays. Enough is `min_light_percent` of the
  design's, with 100 taken as 99.5.
- A report's counts are those of the trials so far. They depend only on the design, the seed and the
  study's settings, and not on batches or other calls.
- A connection's studies take turns in order. Each turn moves its study on, whatever calls are
  answered meanwhile, and skips no ranking or report that is due.
- A ranking lists every surface once: those that ruin the lens first, then by `blur_growth`, with ties
  in the design's order. Each entry comes from trying its own surface's errors alone, at both ends.

It isn't proved that a lens's rays show its true light and blur, so a trial or a ranking can still
misjudge it, above all where few rays arrive.

### Only tested
- The path of a ray and the focal length. They're compared with the lensmaker's equation, Gauss's
  formula, a trigonometric and a geometric ray trace, third-order aberration theory, and exact cases
  such as a ball and a prism.
- The stop and the f-number, against known lenses and real rays near the axis.
- That `set_f_number` is refused as `out_of_reach` just when no opening would do, and that its
  message gives the nearest f-number. It's compared with a formula for the range, and with openings
  that are typed in.
- That the wide beam covers the first surface evenly, at any angle and with any errors. It's
  compared with the cosine law of illumination.
- That an aim covers all the light evenly, that its area and weight are right, and that most of its
  rays arrive. It's compared with exact shapes, and with fine grids in camera lenses and random
  ones.
- That a `blur` with `aim` false gives recorded numbers, for a fisheye and a double Gauss.
- That a camera lens's blur is right to 1% by default. A double Gauss and a triplet are compared
  with a fine grid, out to 20 degrees.
- That moving a stop, with `aim` false, lets the same number of rays through, even if it isn't the
  smallest opening or lies beyond a focus. That's tested along the axis, in lenses with little
  aberration.
- That a lens is too dark when its true light is too little, and not otherwise, to within 1%. It's
  compared with geometry, for a tilted surface and a dome, with and without aiming.
- That moving a wide, flat filter in front of a lens changes neither its light nor its blur. That's
  tested out to 70 degrees, with and without aiming.
- That a trial draws its errors from the whole seed and its own number, evenly and independently.
- Reading calls, with their defaults, and writing and sending replies. That includes `share_passed`,
  and the `id` on an error or on a study's later replies. The whole server is compared with a plain
  model, with two clients at once.
- What the message of `too_few_rays` says, and that it comes before `too_many_studies`.
- Getting the same replies with many clients at once, and quick answers while studies run.

### Checked as the server runs
- The ranges of a call's numbers, as it's read.
- That `focus` gives the f-number that was asked for, before any `set_f_number` succeeds. It's proved
  that no call skips this check.
- That every ray which the search saw pass the stop lies in the aimed beam, or within 1% of its
  edge. If one doesn't, that angle uses the wide beam.
- That the blur which an error adds is a number, before it's ranked. No known design fails this, and
  one that did would end its connection.
