// What has to be true of every change. `State.rules` and `State.invariants` name and enforce each
// of these, and state.tests breaks it. All three files have them in the same order. A closure's old
// row is none if it's being added, and its new one if it's being removed.
//
// They're inline so that the prover can follow them through the loops that delete a draft.
import unicode
import server/private_rows
import ../share/answer { Answer }
import ../share/assessment { Finding }
import ../share/weaknesses { Weakness }
import ./manuscript
import ./state { Event, Report, State }

// ## People

pub inline fn changes_only_own_details(before: State, after: State, user_id: Str) -> Bool {
  after.people.all_changes(before.people, (id, _, _) => id == user_id)
}

// The statistics list people by their rows, so a leaver's catches would go with theirs.
pub inline fn keeps_people(before: State, after: State) -> Bool {
  after.people.all_changes(before.people, (_, _, person) => person is not none)
}

// A second account under an author's name would be free to review their papers. Only the leader
// whom ADMIN_EMAIL adds makes their own row.
pub inline fn takes_no_authors_name(before: State, after: State, user_id: Str) -> Bool {
  after.people.all_changes(before.people, (id, old_person, new_person) => {
    person = new_person else return true
    name = unicode.name_key(person.name)
    if old_person is none and id == user_id { return true }
    if old_person is some(was) and unicode.name_key(was.name) == name { return true }
    before.people.all().keys().all(other_id => {
      unicode.name_key(before.name_of(other_id)) != name
        or not before.papers.all().values().any(paper => paper.ever_had_author(other_id))
    })
  })
}

// A paper shows its authors' present names, so renaming one would hand it to someone else.
pub inline fn renames_no_other_author(before: State, after: State, user_id: Str) -> Bool {
  after.people.all_changes(before.people, (id, old_person, new_person) => {
    (some(was), some(now)) = (old_person, new_person) else return true
    id == user_id
      or unicode.name_key(was.name) == unicode.name_key(now.name)
      or not after.papers.all().values().any(paper => paper.ever_had_author(id))
  })
}

// ## Invitations

// This is also the only way back for one that has lapsed.
pub inline fn sends_only_own_links(
  before: State,
  after: State,
  user_id: Str,
  is_leader: Bool,
) -> Bool {
  after.links.all_changes(before.links, (_, _, new_link) => {
    link = new_link else return true
    is_leader and (link.has_lapsed or link.sender_id == user_id)
  })
}

// A link's row goes as it's used.
pub inline fn uses_no_lapsed_link(before: State, after: State) -> Bool {
  after.links.all_changes(before.links, (_, old_link, new_link) => {
    new_link is not none or old_link?.has_lapsed != true
  })
}

// ## Papers

pub inline fn changes_only_own_papers(before: State, after: State, user_id: Str) -> Bool {
  after.papers.all_changes(before.papers, (_, old_paper, new_paper) => {
    paper = old_paper else new_paper else return true
    paper.has_author(user_id)
  })
}

pub inline fn remembers_authors(before: State, after: State) -> Bool {
  after.papers.all_changes(before.papers, (_, old_paper, new_paper) => {
    (some(was), some(now)) = (old_paper, new_paper) else return true
    was.all_author_ids().all(id => now.ever_had_author(id))
  })
}

pub inline fn submits_only_own_papers(before: State, after: State, user_id: Str) -> Bool {
  after.papers.all_changes(before.papers, (_, old_paper, new_paper) => {
    new_paper?.submitted_at is none
      or (old_paper is some(was) and (not was.is_draft() or was.has_author(user_id)))
  })
}

pub inline fn keeps_submissions(before: State, after: State) -> Bool {
  after.papers.all_changes(before.papers, (_, old_paper, new_paper) => {
    old_paper?.submitted_at is none or new_paper?.submitted_at == old_paper?.submitted_at
  })
}

// ## Rounds

// A paper is given its earlier round as it's added, or never.
pub inline fn keeps_earlier_rounds(before: State, after: State) -> Bool {
  after.papers.all_changes(before.papers, (_, old_paper, new_paper) => {
    (some(was), some(now)) = (old_paper, new_paper) else return true
    now.earlier_id == was.earlier_id
  })
}

pub inline fn follows_only_own_papers(before: State, after: State, user_id: Str) -> Bool {
  after.papers.all_new_values(
    before.papers,
    paper => paper.earlier_id,
    earlier_id => {
      earlier_id is not some(id) or before.papers.get(id)?.has_author(user_id) == true
    },
  )
}

// So the next round's page names them. `adds_no_review_by_earlier_author` bars them either way.
pub inline fn hands_on_authors(before: State, after: State) -> Bool {
  after.papers.all_changes(before.papers, (_, old_paper, new_paper) => {
    (none, some(next)) = (old_paper, new_paper) else return true
    id = next.earlier_id else return true
    earlier = before.papers.get(id) else return false
    earlier.all_author_ids().all(author_id => next.ever_had_author(author_id))
  })
}

pub inline fn adds_no_review_by_earlier_author(before: State, after: State) -> Bool {
  after.reviews.all_changes(before.reviews, (key, _, review) => {
    (paper_id, reviewer_id) = key
    (some(_), some(paper)) = (review, after.papers.get(paper_id)) else return true
    not manuscript.wrote_earlier_round(after, paper, reviewer_id)
  })
}

// A review that's saved in the same change is left to the rule above.
pub inline fn adds_no_later_reviewer_as_author(before: State, after: State) -> Bool {
  after.papers.all_changes(before.papers, (id, old_paper, new_paper) => {
    (some(was), some(now)) = (old_paper, new_paper) else return true
    now.all_author_ids().all(author_id => {
      is_added = not was.ever_had_author(author_id)
        or (now.has_author(author_id) and not was.has_author(author_id))
      not is_added or not manuscript.reviewed_later_round(before, id, author_id)
    })
  })
}

// ## Reviews

// A review also goes when its draft is deleted.
pub inline fn changes_only_own_reviews(before: State, after: State, user_id: Str) -> Bool {
  after.reviews.all_changes(before.reviews, (key, _, review) => {
    (paper_id, reviewer_id) = key
    reviewer_id == user_id or (review is none and not after.papers.has(paper_id))
  })
}

pub inline fn reviews_only_drafts(before: State, after: State) -> Bool {
  after.reviews.all_changes(before.reviews, (key, _, _) => {
    before.papers.get(key.0) is some(paper) and paper.submitted_at is none
  })
}

// ## Answers

// An answer also goes when its tick does, as when the draft is deleted.
pub inline fn answers_only_own_papers(before: State, after: State, user_id: Str) -> Bool {
  after.answers.all_changes(before.answers, (key, _, _) => {
    is_author = before.papers.get(key.0)?.has_author(user_id) == true
    Weakness.all.all(kind => {
      (was, now) = (answer_at(before, key, kind), answer_at(after, key, kind))
      stands = tick_at(after, key, kind) is some(tick) and tick_at(before, key, kind) == tick
      if now is some(given) {
        was == now or (is_author and given.by_id == user_id and stands)
      } else {
        was is none or is_author or not stands
      }
    })
  })
}

pub inline fn drops_answers_with_ticks(before: State, after: State) -> Bool {
  after.reviews.all_changes(before.reviews, (key, _, _) => {
    Weakness.all.all(kind => {
      tick_at(before, key, kind) == tick_at(after, key, kind) or answer_at(after, key, kind) is none
    })
  })
}

pub inline fn answers_only_drafts(before: State, after: State) -> Bool {
  after.answers.all_changes(before.answers, (key, _, _) => {
    before.papers.get(key.0) is some(paper) and paper.submitted_at is none
  })
}

// These two look inside sealed rows, which main.stet only lets them do for `State.rules`.
inline fn tick_at(db: State, key: (Text, Text), kind: Weakness) -> Finding? {
  stored = try db.reviews.get(key)
  stored.read(private_rows.read_as(stored.owner))?.assessment.finding(kind)
}

inline fn answer_at(db: State, key: (Text, Text), kind: Weakness) -> Answer? {
  stored = try db.answers.get(key)
  stored.read(private_rows.read_as(stored.owner))?.answers.get(kind)
}

// ## Reports

pub inline fn reports_only_own_submissions(before: State, after: State, user_id: Str) -> Bool {
  after.reports.all_changes(before.reports, (id, _, _) => {
    before.papers.get(id) is some(paper) and not paper.is_draft() and paper.has_author(user_id)
  })
}

// ## Requests

// A request also goes when its draft is deleted.
pub inline fn only_declines_own_requests(before: State, after: State, user_id: Str) -> Bool {
  after.requests.all_changes(before.requests, (key, old_request, new_request) => {
    (paper_id, reviewer_id) = key
    request = new_request else return not after.papers.has(paper_id)
    reviewer_id == user_id and old_request is not none and request.is_declined
  })
}

pub inline fn keeps_declines(before: State, after: State) -> Bool {
  after.requests.all_changes(before.requests, (_, old_request, new_request) => {
    old_request?.is_declined != true or new_request?.is_declined != false
  })
}

// ## Histories

pub inline fn records_submissions(before: State, after: State) -> Bool {
  after.papers.all_changes(before.papers, (id, old_paper, new_paper) => {
    is_just_submitted = old_paper?.submitted_at is none and new_paper?.submitted_at is not none
    not is_just_submitted or new_event(before, after, id) is some(:submitted)
  })
}

pub inline fn records_report_changes(before: State, after: State) -> Bool {
  after.reports.all_changes(before.reports, (id, old_report, new_report) => {
    new_event(before, after, id) is some(event) and describes(event, old_report, new_report)
  })
}

// A line goes at the end of its paper's history, under the name of whoever made the change.
pub inline fn adds_only_true_lines(before: State, after: State, user_id: Str, now: Moment) -> Bool {
  after.history.all_changes(before.history, (key, old_line, new_line) => {
    (none, some(line)) = (old_line, new_line) else return true
    (id, position) = key
    paper = after.papers.get(id) else return false
    has_happened = match line.event {
      :submitted => before.papers.get(id)?.submitted_at is none and paper.submitted_at == now
      :readdressed(invitee_id) => paper.ever_had_author(invitee_id)
      else => describes(line.event, before.reports.get(id), after.reports.get(id))
    }

    has_happened
      and line.by_id == user_id
      and line.at == now
      and position == before.history.count_under(id)
  })
}

// Only a draft can be deleted, by `keeps_submissions`.
pub inline fn keeps_history(before: State, after: State) -> Bool {
  after.history.all_changes(before.history, (key, old_line, new_line) => {
    old_line is none or (new_line is none and not after.papers.has(key.0))
  })
}

// Gives what this change has added to a paper's history.
inline fn new_event(before: State, after: State, paper_id: Str) -> Event? {
  key = (paper_id, before.history.count_under(paper_id))
  if before.history.has(key) { none } else { after.history.get(key)?.event }
}

pub fn describes(event: Event, was: Report?, now: Report?) -> Bool {
  match event {
    :report_entered(added) => was is none and now is not none and are_new(added, was, now)
    :report_changed(added, dropped) => was is not none
      and now is not none
      and was != now
      and are_new(added, was, now)
      and are_new(dropped, now, was)
    :report_removed(dropped) => was is not none and now is none and are_new(dropped, now, was)
    :submitted | :readdressed(_) => false
  }
}

// Whether these are just the kinds that `to` raises and `from` doesn't.
fn are_new(kinds: [Weakness], from: Report?, to: Report?) -> Bool {
  Weakness.all.all(kind => kinds.has(kind) == (raises(to, kind) and not raises(from, kind)))
}

fn raises(report: Report?, kind: Weakness) -> Bool {
  report is some(saved) and saved.assessment.findings.any(finding => finding.weakness == kind)
}

// ## Invariants, which a start also tests on the rows that it finds

// Either a new review or a new author could have someone review their own paper, so it takes two.
pub inline fn adds_no_review_by_author(before: State, after: State) -> Bool {
  after.reviews.all_changes(before.reviews, (key, _, review) => {
    (paper_id, reviewer_id) = key
    review is none
      or (after.papers.get(paper_id) is some(paper) and not paper.ever_had_author(reviewer_id))
  })
}

pub inline fn adds_no_reviewer_as_author(before: State, after: State) -> Bool {
  after.papers.all_changes(before.papers, (id, old_paper, new_paper) => {
    paper = new_paper else return true
    paper.all_author_ids().all(author_id => {
      old_paper?.ever_had_author(author_id) == true or not after.reviews.has((id, author_id))
    })
  })
}

// A draft isn't scored, so a report on one would be left out. `keeps_submissions` does the rest.
pub inline fn reports_are_of_submissions(before: State, after: State) -> Bool {
  after.reports.all_changes(before.reports, (id, _, report) => {
    report is none or after.papers.get(id)?.submitted_at is not none
  })
}

// By `keeps_submissions`, the earlier paper then can't be deleted.
pub inline fn follows_only_submissions(before: State, after: State) -> Bool {
  after.papers.all_new_values(
    before.papers,
    paper => paper.earlier_id,
    earlier_id => {
      earlier_id is not some(id) or after.papers.get(id)?.submitted_at is not none
    },
  )
}

pub inline fn adds_no_second_next_round(before: State, after: State) -> Bool {
  after.papers.all_new_values(
    before.papers,
    paper => paper.earlier_id,
    earlier_id => {
      earlier_id is not some(id) or after.papers.count_by(it => it.earlier_id, id) <= 1
    },
  )
}

pub inline fn leaves_nothing_behind(before: State, after: State) -> Bool {
  after.papers.all_changes(before.papers, (id, _, paper) => {
    paper is not none
      or (after.reviews.count_under(id) == 0
        and after.answers.count_under(id) == 0
        and after.requests.count_under(id) == 0
        and after.history.count_under(id) == 0)
  })
}
