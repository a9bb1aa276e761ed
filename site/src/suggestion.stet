// The suggested pair of reviewers, with the reason for it and the runners-up.
import ../../src/foresight { TrackRecord }
import ../../src/suggestions { SuggestedPair, Suggestion }
import ./panel { PairPanel }
import ./tally { Tally }

// `buttons` draws what can be done with the pair that's showing.
pub view PairSuggestion(suggestion: Suggestion, buttons: view(SuggestedPair)) {
  // A pair is kept by its members, since a new report can change the order.
  var chosen = ""
  live rank = suggestion.pairs.find_where(pair => key_of(pair) == @chosen) else 0

  if suggestion.pairs.get(@rank) is some(pair) {
    <div class="card suggestion">
      <div class="stack">
        <hgroup>
          <small>
            if @rank == 0 { "Suggested reviewers" } else { "Runner-up" }
          </small>
          <h2>{names_of(pair)}</h2>
          <p>
            "Their past catches cover "
            <b>"{pair.kinds_covered} of the {suggestion.raised.size.with_noun("kind", "kinds")}"</b>
            " of weakness that our referees have raised."
          </p>
        </hgroup>
        <ul class="shares">
          <Share class="first" record={pair.first}/>
          <Share class="second" record={pair.second}/>
          if shared_count(pair) > 0 {
            <li class="both">
              <span>
                "{shared_count(pair).with_noun("kind", "kinds")} caught by both, counted once"
              </span>
            </li>
          }
        </ul>
        <div class="row">buttons(pair)</div>
        if suggestion.pairs.size > 1 {
          <Ranking pairs={suggestion.pairs} shown={@rank} on.choose={@chosen = value}/>
        }
      </div>
      <PairPanel first={pair.first} second={pair.second} raised={suggestion.raised}/>
    </div>
  } else if suggestion.candidate_count < 2 {
    <p class="empty">
      "There's no pair to suggest, since fewer than two colleagues are free to review this paper."
    </p>
  } else {
    <p class="empty">
      "There's no pair to suggest yet, since nobody who could review this paper has a catch. Ask any two."
    </p>
  }
}

view Share(record: TrackRecord, ...li) {
  <li ...>
    <span>
      <a href="/foresight/{record.colleague.id}">{record.colleague.name}</a>
      " has caught {record.kinds_caught.size.with_noun("kind", "kinds")}"
      <small>
        <Tally catches={record.catches} ticks={record.ticks} headed_off={record.headed_off}/>
      </small>
    </span>
  </li>
}

view Ranking(pairs: List<SuggestedPair>, shown: Int, on.choose: Text) {
  <div class="ranking" role="group" aria-label="The best pairs">
    <small>"The best pairs"</small>
    for i, pair in pairs key key_of(pair) {
      <button class="plain" aria-pressed={i == shown} on.click={on.choose(key_of(pair))}>
        <span>{names_of(pair)}</span>
        <b>{pair.kinds_covered.with_noun("kind", "kinds")}</b>
      </button>
    }
  </div>
}

pub fn names_of(pair: SuggestedPair) -> Text {
  "{pair.first.colleague.name} and {pair.second.colleague.name}"
}

fn key_of(pair: SuggestedPair) -> Text { "{pair.first.colleague.id} {pair.second.colleague.id}" }

fn shared_count(pair: SuggestedPair) -> Int {
  pair.first.kinds_caught.count(kind => pair.second.kinds_caught.has(kind))
}
