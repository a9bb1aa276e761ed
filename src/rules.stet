// What has to be true of every change. `State.rules` and `State.invariants` name each of these, and
// enforce it. A closure's old row is none if it's being added, and its new one if it's being
// removed.
//
// They're inline so that the prover can follow them through the loops that delete a draft.
import unicode
import ./state { State }

// ## People and papers

pub inline fn changes_only_own_details(before: State, after: State, user_id: Str) -> Bool {
  after.people.all_changes(before.people, (id, _, _) => id == user_id)
}

// The statistics list people by their rows, so a leaver's catches would go with theirs.
pub inline fn keeps_people(before: State, after: State) -> Bool {
  after.people.all_changes(before.people, (_, _, person) => person is not none)
}

// A second account under an author's name would be free to review their papers. Only the leader
// whom ADMIN_EMAIL adds makes their own row.
pub inline fn takes_no_authors_name(before: State, after: State, user_id: Str) -> Bool {
  after.people.all_changes(before.people, (id, old_person, new_person) => {
    person = new_person else return true
    name = unicode.name_key(person.name)
    if old_person is none and id == user_id { return true }
    if old_person is some(was) and unicode.name_key(was.name) == name { return true }
    before.people.all().keys().all(other_id => {
      unicode.name_key(before.name_of(other_id)) != name
        or not before.papers.all().values().any(paper => paper.ever_had_author(other_id))
    })
  })
}

pub inline fn changes_only_own_papers(before: State, after: State, user_id: Str) -> Bool {
  after.papers.all_changes(before.papers, (_, old_paper, new_paper) => {
    paper = old_paper else new_paper else return true
    paper.has_author(user_id)
  })
}

pub inline fn remembers_authors(before: State, after: State) -> Bool {
  after.papers.all_changes(before.papers, (_, old_paper, new_paper) => {
    (some(was), some(now)) = (old_paper, new_paper) else return true
    was.all_author_ids().all(id => now.ever_had_author(id))
  })
}

pub inline fn submits_only_own_papers(before: State, after: State, user_id: Str) -> Bool {
  after.papers.all_changes(before.papers, (_, old_paper, new_paper) => {
    new_paper?.submitted_at is none
      or (old_paper is some(was) and (not was.is_draft() or was.has_author(user_id)))
  })
}

pub inline fn keeps_submissions(before: State, after: State) -> Bool {
  after.papers.all_changes(before.papers, (_, old_paper, new_paper) => {
    old_paper?.submitted_at is none or new_paper?.submitted_at == old_paper?.submitted_at
  })
}

// ## Reviews, reports and requests

// A review also goes when its draft is deleted.
pub inline fn changes_only_own_reviews(before: State, after: State, user_id: Str) -> Bool {
  after.reviews.all_changes(before.reviews, (key, _, review) => {
    (paper_id, reviewer_id) = key
    reviewer_id == user_id or (review is none and not after.papers.has(paper_id))
  })
}

pub inline fn reviews_only_drafts(before: State, after: State) -> Bool {
  after.reviews.all_changes(before.reviews, (key, _, _) => {
    before.papers.get(key.0) is some(paper) and paper.submitted_at is none
  })
}

pub inline fn reports_only_own_submissions(before: State, after: State, user_id: Str) -> Bool {
  after.reports.all_changes(before.reports, (id, _, _) => {
    before.papers.get(id) is some(paper) and not paper.is_draft() and paper.has_author(user_id)
  })
}

// A request also goes when its draft is deleted.
pub inline fn only_declines_own_requests(before: State, after: State, user_id: Str) -> Bool {
  after.requests.all_changes(before.requests, (key, old_request, new_request) => {
    (paper_id, reviewer_id) = key
    request = new_request else return not after.papers.has(paper_id)
    reviewer_id == user_id and old_request is not none and request.is_declined
  })
}

pub inline fn keeps_refusals(before: State, after: State) -> Bool {
  after.requests.all_changes(before.requests, (_, old_request, new_request) => {
    old_request?.is_declined != true or new_request?.is_declined != false
  })
}

// A draft isn't scored, so a report on one would be left out. `keeps_submissions` does the rest.
pub inline fn reports_are_of_submissions(before: State, after: State) -> Bool {
  after.reports.all_changes(before.reports, (id, _, report) => {
    report is none or after.papers.get(id)?.submitted_at is not none
  })
}

pub inline fn leaves_nothing_behind(before: State, after: State) -> Bool {
  after.papers.all_changes(before.papers, (id, _, paper) => {
    paper is not none
      or (after.reviews.count_under(id) == 0 and after.requests.count_under(id) == 0)
  })
}

// ## Nobody reviews their own paper
// This takes two rules, since either a new review or a new author could break it.

pub inline fn adds_no_review_by_author(before: State, after: State) -> Bool {
  after.reviews.all_changes(before.reviews, (key, _, review) => {
    (paper_id, reviewer_id) = key
    review is none
      or (after.papers.get(paper_id) is some(paper) and not paper.ever_had_author(reviewer_id))
  })
}

pub inline fn adds_no_reviewer_as_author(before: State, after: State) -> Bool {
  after.papers.all_changes(before.papers, (id, old_paper, new_paper) => {
    paper = new_paper else return true
    paper.all_author_ids().all(author_id => {
      old_paper?.ever_had_author(author_id) == true or not after.reviews.has((id, author_id))
    })
  })
}
