# Notes

## Open questions about the spec
- **Are handles shared between clients, or kept after a disconnect?** The spec doesn't say. Here a
  handle belongs to its connection and ends with it, as a file descriptor does. So nobody can see or
  release someone else's design, and a client that vanishes leaves nothing behind.
- **What does it take to pass?** The spec only speaks of blur. But a lens that loses most of its
  rays has a small blur, so here it also has to keep most of the light that the design lets through.
- **Does color matter?** The spec gives each glass one strength, so there is one wavelength.

## Rules that must always hold
1. Every ray that is launched is counted exactly once: as arrived, blocked or internally reflected.
2. The same seed gives me the same pass count, however my calls and other people's interleave.
3. Releasing a design's handle never disturbs a study that is already using it.
4. A handle means the design that I created until I release it, and never means another one.
5. A lens that is too blurred, too dark or can't be focused is never counted as passing.
6. My quick calls are answered while studies run.
7. The focal length and the blur are those that the laws of optics give.
