import ../share/assessment { Assessment, Finding }

const ids: List<Text> = ["a", "b", "c", "d"]

fn finding(kinds: [Weakness]) -> Assessment {
  Assessment { findings: kinds.map(weakness => Finding { weakness }) }
}

// `ticks` has what a, b and so on ticked.
fn paper(raised: [Weakness], ticks: [List<Weakness>]) -> Outcome {
  var reviews = Map<Text, Assessment>()
  for i, kinds in ticks { reviews[ids[i]] = finding(kinds) }
  Outcome { paper_id: "", title: "", report: finding(raised), reviews }
}

fn best(outcomes: [Outcome]) -> (Text, Int) {
  pair = copy ranked_pairs(outcomes, ids)[0]
  (ids[pair.first] + ids[pair.second], pair.kinds_covered)
}

test "a kind that both have caught counts once" {
  twins: List<Weakness> = [:stability, :samples, :controls]
  expect best([paper(Weakness.all, [twins, twins, [:figures]])]) == ("ac", 4)
}

test "a kind that's caught again and again counts once" {
  again = paper([:samples], [[:samples]])
  once = paper(Weakness.all, [[], [:scale, :losses], [:figures, :methods]])
  expect best([again, again, again, once]) == ("bc", 4)
}

test "the best pair needn't include the best single reviewer" {
  outcomes = [
    paper(Weakness.all, [
      [:stability, :samples, :novelty, :figures],
      [:stability, :samples, :controls],
      [:novelty, :figures, :methods],
    ]),
  ]
  expect best(outcomes) == ("bc", 6)
}

test "a tick isn't matched with another paper's report" {
  expect best([paper([:samples], [[:figures]]), paper([:figures], [[:samples]])]).1 == 0
}

test "a tie goes to the pair with more catches, and then to the earlier one" {
  all_equal = paper([:samples], [[:samples], [:samples], [:samples], [:samples]])
  expect best([all_equal]) == ("ab", 1)
  expect best([all_equal, paper([:samples], [[], [], [], [:samples]])]) == ("ad", 1)
}

test "there's no pair among fewer than two" {
  expect ranked_pairs([], ids[..each(0, 1)]).is_empty()
}
