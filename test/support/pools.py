"""The pools that the scripts try, as a link holds them."""
import random

from .page import SHAPES

ICONS = dict(left=0, top=0, width=15, height=100)
CLOCK = dict(left=20, top=10, width=60, height=20)


def ring(x, y, wavelength, tempo, reach, strength=50):
    return dict(x=x, y=y, wavelength=wavelength, tempo=tempo, reach=reach, strength=strength)


LAGOON = {
    "depth": 140,
    "ripples": [
        ring(190, 280, 20, 17, 120),
        ring(780, 220, 15, 21, 120),
        ring(560, 780, 24, 14, 120),
        ring(240, 740, 10, 26, 110, 35),
    ],
}

DEEP = {"depth": 300, "sun_height": 30}
DEEP_LAGOON = {**LAGOON, **DEEP}

BUSIEST = {
    **DEEP,
    "seconds": 2,
    "ripples": [ring(x, y, 8, 90, 160, 100) for x in (200, 400, 600, 800) for y in (300, 700)],
}


def any_pool(seed):
    """A pool in a two-second loop, from anywhere in the range of each setting."""
    draw = random.Random(seed)
    ranges = [(0, 1000), (0, 1000), (8, 60), (1, 90), (20, 160), (1, 100)]
    return {
        "seconds": 2,
        "ripples": [
            {
                **ring(*(draw.randint(*span) for span in ranges)),
                "kind": draw.choice(["rings", "swell"]),
                "heading": draw.randrange(360),
            }
            for _ in range(draw.randint(1, 8))
        ],
        "depth": draw.randrange(20, 301, 5),
        "sun_height": draw.randint(30, 90),
        "shape": draw.choice(list(SHAPES)),
        "glaze": draw.choice(["aqua", "lido", "cobalt", "jade", "sand", "rose", "lilac", "slate"]),
        "tile_size": draw.choice(["mosaic", "small", "large"]),
    }


def with_ripples_off(scene):
    return {**scene, "ripples": [{**ripple, "is_on": False} for ripple in scene["ripples"]]}
