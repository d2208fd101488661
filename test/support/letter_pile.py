"""Fills the server with letters of the most lines, and uses the register and the list of letters."""
import dataclasses

from . import portal
from .names import padded
from .timing import measured

MAX_LINES = 1000


@dataclasses.dataclass
class Pile:
    """Each letter is for a year of its own, and they take turns through `parts` different parts."""

    letters: int
    parts: int
    padding: str = ""  # fills each name to its full length

    def number(self, part):
        return padded(f"P{part:06}.", 40, self.padding)

    def letter(self, i):
        first = i * MAX_LINES % self.parts
        heading = {
            "supplier": padded(f"S{first:06}.", 80, self.padding),
            "valid_from": f"{3000 + i}-01-01",
            "expires": f"{3000 + i}-12-31",
            "reference": padded(f"R{i}.", 80, self.padding),
        }
        lines = [
            {"number": j + 2, "part_number": self.number(first + j), "country": "US"}
            for j in range(MAX_LINES)
        ]
        return {"heading": heading, "lines": lines}


def check_register(pile, ana):
    def page(**query):
        return measured(ana, "register/list", query=query)

    total, last = pile.letters * MAX_LINES, pile.number(pile.parts - 1)
    assert page()["total"] == total
    for sort in ["-part_number", "-supplier", "-country", "-expires", "-validity"]:
        assert page(sort=sort)["rows"][0]["part_number"] == last
    assert page(search=last)["total"] == total // pile.parts
    assert page(search="united", filter="validity:upcoming", sort="part_number")["total"] == total


def check_letters(pile, ana):
    def found(search):
        return measured(ana, "letter_list/search", query={"search": search})["total"]

    assert found("") == pile.letters and found("r0.") == 1 and found("nowhere") == 0
    assert found(pile.number(pile.parts - 1)) == pile.letters * MAX_LINES // pile.parts

    id = measured(ana, "letters/record", **pile.letter(pile.letters))
    assert measured(ana, "register/lines_of", letter_id=id, query={})["total"] == MAX_LINES
    assert len(measured(ana, "letters/renewal", id=id)["lines"]) == MAX_LINES
    measured(ana, "letters/record", renewed_id=id, **pile.letter(pile.letters + 1))
    measured(ana, "letters/withdraw", id=id, reason=padded("Forged", 200, pile.padding))
    assert measured(ana, "letter_list/one", id=id)["validity"] == "withdrawn"
    assert measured(ana, "register/list", query={"filter": "validity:withdrawn"})["total"] == MAX_LINES


def check(pile):
    print(ascii(pile), flush=True)
    with portal.serving() as (_, ana):
        for i in range(pile.letters):
            ana.call("letters/record", **pile.letter(i))
        check_register(pile, ana)
        check_letters(pile, ana)
