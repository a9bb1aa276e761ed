// What the referees raise, and how often the whole group misses it.
import server/backend { User }
import ../share/weaknesses { Weakness }
import ./history
import ./scoring { Outcome }
import ./state { State }

pub data PaperLink { key id: Text, title: Text }

// The papers on which the referees raised one kind of weakness.
pub data Spot { key weakness: Weakness, missed_on: List<PaperLink>, foreseen: Int, unreviewed: Int }

// `spots` has each kind that has been raised, with the most often missed first.
pub data Overview { paper_count: Int, spots: List<Spot> }

export query overview(user: User, db: State) -> Overview {
  outcomes = history.load(db, user)
  var spots = Weakness.all
    .filter(kind => outcomes.any(paper => paper.report.has(kind)))
    .map(kind => spot_for(outcomes, kind))
  spots.sort_by(spot => (-spot.missed_on.size, spot.foreseen))
  Overview { paper_count: outcomes.size, spots }
}

// Up to three kinds that the group misses more often than not, to warn of on the next paper.
export query worst(user: User, db: State) -> List<Weakness> {
  var spots = overview(user, db).spots.filter(spot => spot.missed_on.size > spot.foreseen)
  spots.truncate(3)
  spots.map(spot => spot.weakness)
}

fn spot_for(outcomes: [Outcome], weakness: Weakness) -> Spot {
  Spot {
    weakness,
    missed_on: outcomes.filter_map(paper => {
      if paper.verdict(weakness) is not :missed { return none }
      some(PaperLink { id: paper.paper_id, title: paper.title })
    }),
    foreseen: outcomes.count(paper => paper.verdict(weakness) is :foreseen),
    unreviewed: outcomes.count(paper => paper.verdict(weakness) is :unreviewed),
  }
}
