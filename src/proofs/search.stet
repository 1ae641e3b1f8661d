// Facts about how candidates are ranked.
part of search

proof fn beating_carries_on(first: Candidate, second: Candidate, third: Candidate) {
  claim if first.beats(second) and second.beats(third) { first.beats(third) }
}

// Whichever of the two is better is as good as all that either was weighed against.
proof fn better_one_wins(judge: Judge, leader: Candidate, challenger: Candidate) {
  claim every shares: List<Share> {
    if judge.has_weighed(shares, leader) or judge.has_weighed(shares, challenger) {
      judge.has_weighed(shares, if challenger.beats(leader) { challenger } else { leader })
    }
  }

  // Without this step, the proof takes a long search.
  winner = if challenger.beats(leader) { challenger } else { leader }
  prove every rival: Candidate {
    if rival.beats(winner) { rival.beats(leader) and rival.beats(challenger) }
  }
}
