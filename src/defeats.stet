// Works out which paintings the votes put ahead of which, without any estimate.
import ./class { PaintingNumber, Vote }

// For each painting that has lost, the paintings that it lost to.
pub type Defeats = Map<PaintingNumber, Set<PaintingNumber>>

pub fn of(votes: [Vote]) -> Defeats {
  claim every vote: Vote { has_lost(result, vote.loser, vote.winner) == votes.has(vote) }

  var defeats = Defeats()
  for vote in votes { defeats.get_or_insert(vote.loser, Set()).add(vote.winner) }
  defeats
}

// Returns the other paintings that have beaten this one, directly or through a chain of votes.
pub fn betters(defeats: Defeats, number: PaintingNumber) -> Set<PaintingNumber> {
  claim not result.has(number) and has_every_better(result, defeats, number)
  claim every group: Set<PaintingNumber> {
    if has_every_better(group, defeats, number) { group.has_all(result) }
  }

  var found = Set<PaintingNumber>(), to_visit: List<PaintingNumber> = [number]
  while to_visit.pop() is some(loser) {
    invariant is_sound(defeats, number, found, to_visit)
    invariant every vote: Vote {
      to_visit.has(vote.loser) or is_followed(vote, found, defeats, number)
    }

    winners = defeats.get(loser) else continue
    for winner in winners {
      invariant is_sound(defeats, number, found, to_visit) and (loser == number or found.has(loser))
      invariant every vote: Vote {
        to_visit.has(vote.loser)
          or (vote.loser == loser and _rest.has(vote.winner))
          or is_followed(vote, found, defeats, number)
      }

      spec link = Vote { winner, loser }
      prove has_lost(defeats, link.loser, link.winner)
      prove every group: Set<PaintingNumber> {
        not has_every_better(group, defeats, number) or is_followed(link, group, defeats, number)
      }

      if winner != number and found.add(winner) { to_visit.push(winner) }
    }
  }

  found
}

spec fn has_lost(defeats: Defeats, loser: PaintingNumber, winner: PaintingNumber) -> Bool {
  defeats.get(loser) is some(winners) and winners.has(winner)
}

// Whether `group` has each other painting that has beaten this one, or has beaten one in `group`.
spec fn has_every_better(
  group: Set<PaintingNumber>,
  defeats: Defeats,
  number: PaintingNumber,
) -> Bool {
  every vote: Vote { is_followed(vote, group, defeats, number) }
}

spec fn is_followed(
  vote: Vote,
  group: Set<PaintingNumber>,
  defeats: Defeats,
  number: PaintingNumber,
) -> Bool {
  is_link =
    has_lost(defeats, vote.loser, vote.winner) and (vote.loser == number or group.has(vote.loser))
  not is_link or vote.winner == number or group.has(vote.winner)
}

// Whether the search has come upon nothing but the painting's betters.
spec fn is_sound(
  defeats: Defeats,
  number: PaintingNumber,
  found: Set<PaintingNumber>,
  to_visit: [PaintingNumber],
) -> Bool {
  not found.has(number)
    and (every next in to_visit { next == number or found.has(next) })
    and every group: Set<PaintingNumber> {
      not has_every_better(group, defeats, number) or group.has_all(found)
    }
}
