// The pair of reviewers that's suggested to the group leader.
import server/backend { Request, Staff, User }
import server/members { Members }
import ../share/weaknesses { Weakness }
import ./access
import ./colleagues
import ./facts
import ./foresight
import ./foresight { TrackRecord }
import ./manuscript
import ./pairing
import ./refereed
import ./state { database, Paper, State }

pub data SuggestedPair { first: TrackRecord, second: TrackRecord, kinds_covered: Int }

// `pairs` has the best pair and then the runners-up, and is empty if no pair has a catch. `raised`
// has every kind that referees have raised, which is the most that a pair could cover.
pub data Suggestion { pairs: List<SuggestedPair>, candidate_count: Int, raised: List<Weakness> }

const pairs_shown = 4

// Only the accounts say who has joined, and a query that reads them can't take `db`.
export query for_paper(staff: Staff, request: Request, id: Text) -> Suggestion {
  claim if succeeds {
    any best_for_paper(_, _, _, asked_id) returned best {
      asked_id == id and identical(result, best)
    }
  }

  accounts = database.members()
  database.read(request, db => best_for_paper(staff, db, accounts, id))
}

// This is for a paper that hasn't been added yet.
export query for_authors(staff: Staff, request: Request, author_ids: List<Text>) -> Suggestion {
  claim if succeeds {
    any best_without(_, _, _, left_out) returned best {
      left_out == author_ids and identical(result, best)
    }
  }

  accounts = database.members()
  database.read(request, db => best_without(staff, db, accounts, author_ids))
}

fn best_for_paper(staff: Staff, db: State, accounts: Members, id: Str) -> Suggestion {
  claim succeeds
    == (staff.role >= facts.leader_rank
      and db.papers.row(id) is some(draft)
      and draft.submitted_at is none)
  claim if succeeds {
    is_best(
      db,
      result,
      person_id => facts.has_joined(accounts, person_id)
        and facts.may_be_suggested(db, id, person_id),
    )
  }

  user = User.of_staff(staff)
  paper = access.paper(db, user, id, :ask)
  suggest(db, user, candidates_for(db, accounts, id, paper))
}

fn best_without(staff: Staff, db: State, accounts: Members, left_out: [Text]) -> Suggestion {
  claim succeeds
    and is_best(
      db,
      result,
      id => facts.has_joined(accounts, id) and facts.is_member(db, id) and not left_out.has(id),
    )

  suggest(db, User.of_staff(staff), candidate_ids(db, accounts, left_out))
}

fn candidates_for(db: State, accounts: Members, paper_id: Str, paper: Paper) -> List<Text> {
  proved require db.papers.row(paper_id) == paper
  claim every id: Text {
    result.has(id) == (facts.has_joined(accounts, id) and facts.may_be_suggested(db, paper_id, id))
  }

  claim result.all_distinct(id => id)

  candidate_ids(db, accounts, [])
    .filter(id => not db.has_declined(paper_id, id) and not manuscript.is_barred(db, paper, id))
}

fn candidate_ids(db: State, accounts: Members, left_out: [Text]) -> List<Text> {
  claim every id: Text {
    result.has(id)
      == (facts.has_joined(accounts, id) and facts.is_member(db, id) and not left_out.has(id))
  }

  claim result.all_distinct(id => id)

  in_name_order = colleagues.everyone(db).map(colleague => colleague.id)
  in_name_order.filter(
    id => accounts.get(id)?.invited == false and db.is_in_group(id) and not left_out.has(id)
  )
}

fn suggest(db: State, user: User, ids: [Text]) -> Suggestion {
  proved require ids.all_distinct(id => id)
  claim is_best(db, result, id => ids.has(id))

  outcomes = refereed.outcomes(db, user)

  // The outcomes hold just the catches that the saved rows do.
  prove every id: Text {
    every kind: Weakness {
      pairing.has_caught(outcomes, id, kind) == facts.has_caught(db, id, kind)
    }
  }

  prove every one: Text {
    every other: Text {
      pairing.coverage(outcomes, one, other) == facts.coverage(db, one, other)
    }
  } by {
    count_same(
      Weakness.all,
      kind => pairing.has_caught(outcomes, one, kind) or pairing.has_caught(outcomes, other, kind),
      kind => facts.has_caught(db, one, kind) or facts.has_caught(db, other, kind),
    )
  }

  var ranked = pairing.ranked_pairs(outcomes, ids).filter(pair => pair.kinds_covered > 0)
  ranked.truncate(pairs_shown)

  // The best pair is still first, and it doesn't matter which of any two comes earlier in `ids`.
  spec most = ranked.first()?.kinds_covered else 0

  prove every j in 0..ids.size {
    every i in 0..ids.size { i == j or facts.coverage(db, ids[i], ids[j]) <= most }
  } by {
    facts.coverage_has_no_order(db, ids[i], ids[j])
  }

  Suggestion {
    pairs: ranked.map(pair => SuggestedPair {
      first: foresight.track_record(outcomes, colleagues.named(db, ids[pair.first])),
      second: foresight.track_record(outcomes, colleagues.named(db, ids[pair.second])),
      kinds_covered: pair.kinds_covered,
    }),
    candidate_count: ids.size,
    raised: Weakness.all.filter(kind => outcomes.any(paper => paper.report.has(kind))),
  }
}

// ## What the leader is promised, in terms of the saved rows

spec fn is_best(db: State, suggestion: Suggestion, is_eligible: fn(Str) -> Bool) -> Bool {
  // Each pair is two different people who may be asked, under their own names and with their
  // figure.
  are_sound = every pair in suggestion.pairs {
    (first, second) = (pair.first.colleague, pair.second.colleague)
    first.id != second.id
      and is_eligible(first.id)
      and is_eligible(second.id)
      and first.name == (db.people.row(first.id)?.name else "")
      and second.name == (db.people.row(second.id)?.name else "")
      and pair.kinds_covered == facts.coverage(db, first.id, second.id)
      and pair.kinds_covered > 0
  }

  // No other two cover more than the first pair. If there's no pair, no two cover anything.
  most = suggestion.pairs.first()?.kinds_covered else 0
  is_unbeaten = every one: Text {
    every other: Text {
      if one != other and is_eligible(one) and is_eligible(other) {
        facts.coverage(db, one, other) <= most
      }
    }
  }

  are_sound and is_unbeaten
}
