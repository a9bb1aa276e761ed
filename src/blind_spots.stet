// What the referees raise, and how often the whole group misses it.
import server/backend { User }
import ../share/weaknesses { Weakness }
import ./refereed
import ./scoring { Outcome, names }
import ./state { State }

pub data PaperLink { key id: Text, title: Text }

// The papers on which the referees raised one kind of weakness. `unfixed_on` has those of the
// foreseen on which the authors were warned, but didn't fix it.
pub data Spot {
  key weakness: Weakness,
  missed_on: List<PaperLink>,
  foreseen: Int,
  unfixed_on: List<PaperLink>,
  unreviewed: Int,
}

// `spots` has each kind that has been raised, with the most often missed first.
pub data Overview { paper_count: Int, spots: List<Spot> }

export query overview(user: User, db: State) -> Overview {
  claim succeeds and result.paper_count == refereed.outcomes(db, user).size
  claim succeeds and every spot in result.spots { adds_up(refereed.outcomes(db, user), spot) }
  claim succeeds and every kind: Weakness {
    result.spots.any(spot => spot.weakness == kind)
      == refereed.outcomes(db, user).any(paper => names(paper.report, kind))
  }

  outcomes = refereed.outcomes(db, user)
  var spots = Weakness.all
    .filter(kind => outcomes.any(paper => paper.report.has(kind)))
    .map(kind => spot_for(outcomes, kind))
  prove every kind: Weakness {
    spots.any(spot => spot.weakness == kind) == outcomes.any(paper => names(paper.report, kind))
  }

  spots.sort_by(spot => (-spot.missed_on.size, spot.foreseen))
  Overview { paper_count: outcomes.size, spots }
}

// Up to three kinds that the group misses more often than not, to warn of on the next paper.
export query worst(user: User, db: State) -> List<Weakness> {
  var spots = overview(user, db).spots.filter(spot => spot.missed_on.size > spot.foreseen)
  spots.truncate(3)
  spots.map(spot => spot.weakness)
}

fn spot_for(outcomes: [Outcome], weakness: Weakness) -> Spot {
  claim result.weakness == weakness and adds_up(outcomes, result)

  Spot {
    weakness,
    missed_on: outcomes.filter_map(paper => {
      if paper.verdict(weakness) is not :missed { return none }
      some(PaperLink { id: paper.paper_id, title: paper.title })
    }),
    foreseen: outcomes.count(paper => paper.verdict(weakness) is :foreseen),
    unfixed_on: outcomes.filter_map(paper => {
      if not paper.is_unfixed(weakness) { return none }
      some(PaperLink { id: paper.paper_id, title: paper.title })
    }),
    unreviewed: outcomes.count(paper => paper.verdict(weakness) is :unreviewed),
  }
}

// Each of `outcomes` is counted under its verdict.
spec fn adds_up(outcomes: [Outcome], spot: Spot) -> Bool {
  missed = outcomes.filter(paper => paper.verdict(spot.weakness) is :missed)
  unfixed = outcomes.filter(paper => paper.is_unfixed(spot.weakness))
  spot.missed_on.map(link => link.id) == missed.map(paper => paper.paper_id)
    and spot.foreseen == outcomes.count(paper => paper.verdict(spot.weakness) is :foreseen)
    and spot.unfixed_on.map(link => link.id) == unfixed.map(paper => paper.paper_id)
    and spot.unreviewed == outcomes.count(paper => paper.verdict(spot.weakness) is :unreviewed)
}
