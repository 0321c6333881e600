"""The lenses that the scripts in test/ share. Each is the `surfaces` of a `create` call."""


def lens(*rows):
    """Each row is a curvature, a gap, an opening and an index."""
    return [dict(zip(["curvature", "gap", "opening", "index"], row)) for row in rows]


# README.md's singlet, of 100 mm at f/10.
SINGLET = lens((0.02, 3, 10, 1.5), (0, 98, 11, 1))

# Its iris is near the focus, so a weaker lens gets less light through it.
NARROWING = lens((0.02, 3, 20, 1.5), (0, 78, 20, 1), (0, 20, 1, 1))

# The textbook Cooke triplet, of 50 mm at f/5.
TRIPLET = lens(
    (1 / 22.01359, 3.258956, 19, 1.6226),
    (-1 / 435.76044, 6.007551, 19, 1),
    (-1 / 22.21328, 0.999975, 10, 1.62366),
    (1 / 20.29192, 4.750409, 7.6, 1),
    (1 / 79.6836, 2.952076, 15, 1.6226),
    (-1 / 18.39533, 42.20778, 15, 1),
)

FISHEYE = lens(
    (1 / 30, 2, 52, 1.8),
    (1 / 12, 9, 23.8, 1),
    (1 / 25, 1.5, 22, 1.8),
    (1 / 6, 9, 11.8, 1),
    (0, 1, 3, 1),
    (1 / 30, 3, 9, 1.7),
    (-1 / 8, 0.2, 9, 1),
    (1 / 14, 3, 11, 1.7),
    (-1 / 30, 12, 11, 1),
)


def double_gauss(iris):
    """The textbook double Gauss, of 100 mm. Its iris is surface 5, and one of 5.4 mm gives f/11."""
    return lens(
        (1 / 54.15325, 8.74666, 58.5, 1.60738),
        (1 / 152.52192, 0.5, 56.3, 1),
        (1 / 35.95062, 14, 48.6, 1.62041),
        (0, 3.77697, 42.6, 1.60342),
        (1 / 22.26992, 14.25306, 29.9, 1),
        (0, 12.42813, iris, 1),
        (-1 / 25.68503, 3.77697, 26.4, 1.60342),
        (0, 10.83393, 33, 1.62041),
        (-1 / 36.98022, 0.5, 37.9, 1),
        (1 / 196.41733, 6.85817, 42.7, 1.62041),
        (-1 / 67.14755, 57.31454, 43.3, 1),
    )


# The tolerances of a careful workshop, for every surface.
SHOP = [{"curvature": 0.00002, "gap": 0.05, "index": 0.0005, "decenter": 0.02, "tilt": 0.03}]
