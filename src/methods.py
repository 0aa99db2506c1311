"""The methods of apportionment, in exact fractions. This answers the port in methods.stet.

Each method gives a branch a *turn* for its next place, and places are awarded earliest turn first.
"""
from bisect import bisect_left
from fractions import Fraction
from heapq import heapify, heappop, heappush
from math import floor

from stet import Method, Share

# A divisor method awards each place to the highest membership / divisor, which is the lowest
# divisor / membership. Huntington-Hill's divisor is a square root, so its turns are squared.
DIVISOR_TURNS = {
    Method.dhondt: lambda members, awarded: Fraction(awarded + 1, members),
    Method.sainte_lague: lambda members, awarded: Fraction(2 * awarded + 1, members),
    Method.huntington_hill: lambda members, awarded: Fraction(awarded * (awarded + 1), members**2),
    Method.adams: lambda members, awarded: Fraction(awarded, members),
}


def apportion(method, size, branches):
    if method == Method.largest_remainder:
        return by_largest_remainder(size, branches)
    return by_divisors(DIVISOR_TURNS[method], size, branches)


def by_largest_remainder(size, branches):
    exact = quotas(size, branches)
    return award(size, branches, [floor(quota) for quota in exact], lambda at, awarded: awarded - exact[at])


def by_divisors(divisor_turn, size, branches):
    def turn(at, awarded):
        members = branches[at].members
        # A divisor of 0 comes before all the others, and then the larger branch goes first.
        return divisor_turn(members, awarded) or Fraction(-members)

    return award(size, branches, head_start(size, branches), turn)


def head_start(size, branches):
    """Returns places that every divisor method awards outright, leaving at most two per branch.

    A divisor method rounds each quota up or down. Rounding them all up in a council that's smaller
    by a place per branch can't overfill this one, so those quotas rounded down are safe.
    """
    smaller = max(size - len(branches), sum(fewest(branch) for branch in branches))
    return [floor(quota) for quota in quotas(smaller, branches)]


def fewest(branch):
    """Returns the greater of the branch's minimum and its protected places."""
    if branch.max_loss is None or branch.members == 0:
        return branch.minimum
    kept = branch.held - branch.max_loss
    return max(branch.minimum, kept if branch.cap is None else min(kept, branch.cap))


def ceiling(branch, size):
    if branch.members == 0:
        return branch.minimum
    return size if branch.cap is None else branch.cap


def quotas(size, branches):
    """Returns members * rate for each branch, within its limits, at a rate that fills the council."""

    def quotas_at(rate):
        return [min(max(branch.members * rate, fewest(branch)), ceiling(branch, size)) for branch in branches]

    def total_at(rate):
        return sum(quotas_at(rate))

    # The total rises in a straight line between the rates at which some branch meets a limit.
    corners = {Fraction(0)}
    for branch in branches:
        if branch.members > 0:
            corners.update(Fraction(limit, branch.members) for limit in (fewest(branch), ceiling(branch, size)))
    corners = sorted(corners)

    at = bisect_left(corners, size, key=total_at)
    if at == 0:
        return quotas_at(corners[0])
    low, high = corners[at - 1], corners[at]
    return quotas_at(low + (high - low) * (size - total_at(low)) / (total_at(high) - total_at(low)))


def award(size, branches, start, turn):
    """Awards what's left after `start`. Branches with equal turns win together, or else they tie."""
    awarded = list(start)
    left = size - sum(awarded)
    tied = set()

    def has_room(at):
        return awarded[at] < ceiling(branches[at], size)

    waiting = [(turn(at, awarded[at]), at) for at in range(len(branches)) if has_room(at)]
    heapify(waiting)
    while left > 0:
        earliest, level = waiting[0][0], []
        while waiting and waiting[0][0] == earliest:
            level.append(heappop(waiting)[1])
        if len(level) > left:
            tied = set(level)
            break

        left -= len(level)
        for at in level:
            awarded[at] += 1
            if has_room(at):
                heappush(waiting, (turn(at, awarded[at]), at))

    return [Share(places, at in tied) for at, places in enumerate(awarded)]
