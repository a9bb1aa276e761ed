// Finds the two colleagues whose past catches cover the most kinds of weakness. A group is small,
// so this tries every pair. Starting from the best single reviewer can miss the best two.
import ../share/weaknesses { Weakness }
import ./scoring
import ./scoring { Outcome, caught_on }

// `first` and `second` are positions in the list of candidates.
pub data Pair { first: Size, second: Size, kinds_covered: Int, catches: Int }

pub spec fn has_caught(outcomes: [Outcome], id: Str, kind: Weakness) -> Bool {
  outcomes.any(paper => caught_on(paper, id, kind))
}

// Each kind counts once, whether one of them has caught it or both have, and however often.
pub spec fn coverage(outcomes: [Outcome], one: Str, other: Str) -> Int {
  Weakness.all.count(kind => has_caught(outcomes, one, kind) or has_caught(outcomes, other, kind))
}

// Returns every pair, with the best first. Of those that cover as much, the one with more catches
// comes first, and after that they keep the candidates' order.
pub fn ranked_pairs(outcomes: [Outcome], ids: [Text]) -> List<Pair> {
  claim result.is_empty() == (ids.size < 2)
  claim every pair in result {
    pair.first < pair.second < ids.size
      and pair.kinds_covered == coverage(outcomes, ids[pair.first], ids[pair.second])
  }

  // No two candidates would have covered more than the first pair does.
  claim every j in 0..ids.size {
    every i in 0..j {
      coverage(outcomes, ids[i], ids[j]) <= result[0].kinds_covered
    }
  }

  tallies = ids.map(id => tally(outcomes, id))

  // The tallies give the same count as going back to the papers would.
  prove every j in 0..ids.size {
    every i in 0..j {
      covered_by(tallies[i], tallies[j]) == coverage(outcomes, ids[i], ids[j])
    }
  } by {
    tallies_cover_the_same(outcomes, ids[i], ids[j], tallies[i], tallies[j])
  }

  var pairs = all_positions(ids.size).map(((first, second)) => Pair {
    first,
    second,
    kinds_covered: covered_by(tallies[first], tallies[second]),
    catches: tallies[first].catches + tallies[second].catches,
  })

  // No pair is left out, so the one that sorts first is the best of all.
  prove every j in 0..ids.size {
    every i in 0..j {
      any pair in pairs { pair.kinds_covered == coverage(outcomes, ids[i], ids[j]) }
    }
  }

  pairs.sort_by(pair => (-pair.kinds_covered, -pair.catches))
  prove every pair in pairs { pair.kinds_covered <= pairs[0].kinds_covered }
  pairs
}

// Every way to choose two different positions below `count`.
fn all_positions(count: Size) -> List<(Size, Size)> {
  claim every chosen in result { chosen.0 < chosen.1 < count }
  claim every j in 0..count {
    every i in 0..j { result.has((i, j)) }
  }

  var found = List<(Size, Size)>()
  for first in 0..count {
    invariant every j in 0..count {
      every i in 0..min(j, first) { found.has((i, j)) }
    }

    for second in first + 1..count { found.push((first, second)) }
  }

  found
}

// The kinds that one candidate has caught, and how many catches they have in all.
data Tally { kinds: List<Weakness>, catches: Int }

fn tally(outcomes: [Outcome], id: Str) -> Tally {
  claim every kind: Weakness { result.kinds.has(kind) == has_caught(outcomes, id, kind) }

  Tally {
    kinds: Weakness.all.filter(kind => has_catch(outcomes, id, kind)),
    catches: Weakness.all.sum(kind => scoring.score(outcomes, id, kind).catches),
  }
}

fn has_catch(outcomes: [Outcome], id: Str, kind: Weakness) -> Bool {
  claim result == has_caught(outcomes, id, kind)

  scoring.score(outcomes, id, kind).catches > 0
}

fn covered_by(one: Tally, other: Tally) -> Int {
  Weakness.all.count(kind => one.kinds.has(kind) or other.kinds.has(kind))
}

proof fn tallies_cover_the_same(outcomes: [Outcome], a: Str, b: Str, of_a: Tally, of_b: Tally) {
  require every kind: Weakness { of_a.kinds.has(kind) == has_caught(outcomes, a, kind) }
  require every kind: Weakness { of_b.kinds.has(kind) == has_caught(outcomes, b, kind) }
  claim covered_by(of_a, of_b) == coverage(outcomes, a, b)
}
