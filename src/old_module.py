"""The Python side of old_module.stet."""

import committee_shares
from stet import Figures, Fraction


def calculate(strengths: list[int], sizes: list[int]) -> Figures:
    shares = committee_shares.exact_shares(strengths, sizes)
    return Figures(
        shares=[[Fraction(share.numerator, share.denominator) for share in row] for row in shares],
        totals=committee_shares.agreed_totals(strengths, sizes),
        table=committee_shares.round_table(strengths, sizes),
    )
