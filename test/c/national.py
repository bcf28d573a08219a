"""A national carrier's plan, with nothing wrong with it, for the tests of large plans to change."""
import random

SWITCHES = range(100, 300)
SHORT_CODES = range(100)


class National:
    """`shared`, and each of `switches`, has the lines under each of its headings. In full, there are 92,000."""

    def __init__(self, redirects=50_000):
        rng = random.Random(1)
        self.areas = [str(area) for area in rng.sample(range(500_000, 1_000_000), redirects * 2 // 5)]
        self.forwarded = [f"08{number:09}" for number in rng.sample(range(10**9), redirects)]
        self.shared = {
            "numbers": ["44 12 type national", *(f"{area} 12 type international" for area in self.areas)],
            "table national": [
                "00 14 strip 2 done",
                *(f"{number} 11 strip 11 add 02{i:09} to national" for i, number in enumerate(self.forwarded)),
                "0 11 strip 1 add 44 done",
            ],
        }
        self.switches = {s: switch_sections(s) for s in SWITCHES}

    def lines(self):
        """Returns each line with its switch, which is None for a shared line."""
        return [
            (switch, line)
            for switch, sections in [(None, self.shared), *self.switches.items()]
            for heading, lines in sections.items()
            for line in [heading, *lines]
        ]

    def text(self):
        return "\n".join(line for _, line in self.lines())


def switch_sections(s):
    codes = [f"{200 + code} 3 strip 3 add 5550{code:03} type internal to public" for code in SHORT_CODES]
    return {
        f"switch s{s}": ["origin street to public", "origin office to office"],
        "numbers": [f"44{s} 12 type local"],
        "table public": [f"2-9 7 add 44{s} done", "any any to national"],
        "table office": ["9 any strip 1 to public", *codes],
    }
