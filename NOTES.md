# Notes

## Open questions
None.

## Rules that must always hold
Who may see and do what:

| Who | Sees | Does |
|-|-|-|
| A visitor, or someone who has left | Nothing | Nothing. People join only by invitation |
| A member | Every paper, who has reviewed it, their own reviews and the answers to them, all reviews and answers of submitted papers, the referees' reports, each paper's history and the statistics | Adds papers of their own. Reviews other people's drafts, asked or not. Declines a request |
| A paper's author | Also its reviews and their answers, as they come in | Edits it, answers its ticks while it's a draft, marks it as submitted, enters the referees' report, tries another journal once it's submitted, and deletes it while it's a draft |
| A group leader | What a member sees, and the suggested reviewers and everyone's email address | What a member does. Adds or edits any paper, deletes any draft, tries another journal for any submitted paper, asks for reviews, and manages people |

1. Nobody can review a round of a manuscript if they are or were an author of that round or an earlier one, whenever they were added.
2. Once a paper is marked as submitted, no practice review of it is added, changed or removed.
3. A submitted paper stays submitted, and is never deleted.
4. Only its reviewer writes or changes a review. It goes only if they withdraw it, or the draft is deleted.
5. Until a paper is submitted, only its authors and the reviewer can read a review.
6. Only an author marks a paper as submitted, or enters its referees' report, and the report comes after the submission.
7. Only its authors and the group leader edit or delete a paper.
8. A catch is the same weakness, ticked by the reviewer and raised by the referees, on the same paper.
9. The suggested reviewers are two different people, and no other eligible pair's past catches cover more kinds of weakness.
10. A kind that both of them have caught counts once, however often it was caught.
11. Nobody is suggested before they've accepted their invitation, after leaving the group, or for a paper that they can't review or have declined.
12. Only the group leader sees the suggestion, or asks someone for a review.
13. Every paper that has a report is scored once, with all of its reviews, however old it is.
14. A deleted draft's reviews, answers, requests and history go with it.
15. Sending an invitation to another address never lets its person review a paper that they are or were an author of.
16. Nobody who has joined can have their address changed by someone else.
17. A paper's history has every submission and every change to its report, with who did it and when. Its lines never change, and go only with a deleted draft.
18. Only a current author gives an answer, and only to a tick as it stands. A tick is one reviewer's tick of one kind.
19. No answer outlasts its tick or that tick's note, and none is added, changed or removed after submission.
20. Until submission, nobody but the current authors and that tick's reviewer learns anything of an answer, even that there is one.
21. A tick is headed off if it was answered Fixed, and the paper has a report that doesn't raise its kind. No tick is both a catch and headed off.
22. No answer changes anyone's catches, or the suggested pairs and their order.
23. Only a submitted paper's current authors or a leader start its next round.
24. Starting or deleting a next round changes nothing of the earlier paper's details, reviews, answers, report or history, and nobody's figures.
25. A paper has at most one next round, and no link leads to a deleted draft.
26. No invitation puts another person's name on someone's papers.
27. An invitation lets nobody in once its sender has stopped being a leader, unless it was sent before senders were saved.

## Other rules
- Someone whose invitation is withdrawn and sent again keeps their papers and requests.
- A leader can send an unaccepted invitation to another address, even if it was withdrawn. The old
  link stops working, and the old address is free. Whoever accepts has the invitee's name, role and
  requests, and their place on every paper as author or former author. A request's mail isn't sent
  again.
- Sending it elsewhere is refused once it's accepted, or if the new address is anyone else's, even a
  leaver's or a withdrawn invitee's. Its own address only gets a new link.
- People offers to send it elsewhere from each invitee's menu, and when it refuses a name that an
  unaccepted invitation holds, withdrawn or not.
- An invitation's sender is whoever last sent it, or sent it elsewhere. When they leave or are made a
  member, its link ends for good, mail that's still waiting isn't sent, and "Forgot your password?" gives
  no other. The invitee keeps their papers, requests and role. People shows "Needs a new link", and any
  leader can send one to the same address from the invitee's menu.
- An invitation that was sent before senders were saved gets one when it's next sent.
- An invitation under another name at the address of an unaccepted one, withdrawn or not, renames that
  invitee. It's refused while they're any paper's author or former author, and the refusal says whose
  invitation it is and how to send it elsewhere. Capitals and spaces at the ends don't make another name.
- An invitation or a rename is refused if someone else has that name, ignoring capitals and spaces at
  its ends. Leavers and invitees count. A withdrawn invitee counts only while a paper names them as
  an author or former author, and can't come back under a name that has since been taken.
- Names that are already shared stay, and their capitals can still be changed. ADMIN_EMAIL can always
  add a leader, who is called "Group leader" until they rename themselves.
- An invitee can be an author, or be asked for a review by hand.
- Someone who has left can be picked as an author, and the list marks them "(has left)". A withdrawn
  invitee can stay on a paper, but can't be put on one.
- A reviewer can't be made an author of that round, or of an earlier one, unless they first withdraw
  their review. They can be made an author of a later round, and keep their catches.
- Someone who is added to an earlier round's authors can't be asked or suggested for a later round. They
  have no author's rights there, and its page doesn't name them.
- A review that an earlier round's author had saved before rule 1 covered them stays, and is scored.
  They can't change it, but can withdraw it while its paper is a draft.
- A deleted draft's authors are forgotten with it, so they can review the round that replaces it.
- A paper's title, journal and authors can still be edited after submission. That's how the leader
  hands a paper on when its author has left.
- A leader can't read a draft's reviews or answers either, unless they're one of its authors. They may make
  themselves one, which everyone sees. That gives them an author's rights, and bars them from
  reviewing it.
- A paper's page names everyone who has been taken off its authors.
- The checklist is fixed, at sixteen kinds, so that a tick means the same on every paper. Anything
  else goes in the remarks, and isn't scored.
- A review may have any number of ticks, and one that isn't a catch doesn't count against anyone.
- A review with no ticks, or a report with none, is valid. It says that nothing on the list was found.
- A paper, review or report that hasn't been saved is kept in that browser until it's saved or
  discarded, or its writer signs out. It counts for nothing until it's saved.
- Signing out first asks if it would erase any of those, from any screen or tab, and lists each with its
  paper's title if the server can give it. Staying keeps them all, and confirming erases them. Only one
  whose save is still being tried can't be erased: it's saved, or is there at its writer's next sign-in.
- The date by which reviews are wanted is a reminder. Only submission locks them.
- The authors can correct or remove a report, as after a second round. The statistics follow at once.
- A paper's page shows its history, oldest first. A report's entry, change or removal lists the kinds
  that were added and dropped. New notes or remarks are a change with no kinds, and a save that
  changes nothing adds no line. What was done before histories were kept has no lines.
- A history shows people's present names, so a rename changes how their old lines read.
- A history also has each sending of an author's or former author's invitation to another address,
  without either address.
- Only papers with a report are scored. A weakness is "missed by everyone" only on a paper that had
  at least one practice review.
- Of pairs that cover equally many kinds, the one with more catches comes first, and after that they
  go by name. No pair is suggested until someone eligible has a catch.
- Catches don't fade. Each counts for as long as its paper's report stands.
- The catches of someone who has left stay in the statistics.
- Someone who is asked for a review is mailed once for each request. Someone who has declined can be
  asked again only after the leader takes them off that paper's list.
- A request lapses when its person leaves or becomes an author of that round or an earlier one, or the
  paper is submitted. It stands again if they're let back in, or withdraw the review that answered it.
- Drafts and the review form point out up to three kinds that the group has missed more often than foreseen.
- Submitting or deleting a paper is refused once if its title or its number of reviews has changed
  since the person saw it.
- An answer is Fixed, Won't fix or Disagree, with an optional note of up to 1,000 characters. Any
  current author can change or clear it. It shows the present name of whoever last gave it, and stays
  if they leave or are taken off the paper. Answers send no mail, and add no lines to the history.
- Giving, changing or clearing an answer is refused if that tick, its note or its answer has changed
  since the author saw it. What they typed stays in the form, or is quoted if the form has gone.
- An answer is accepted if its tick was changed and then put back exactly as the author saw it. An
  answer that was dropped in between stays dropped.
- Authors see how many ticks are unanswered on a draft's page, in their list of things to do and when
  they confirm its submission, until none is. That doesn't stop the submission. The page marks those
  ticks, and can show them alone.
- Unticking a kind, or changing its note at all, drops that tick's answer for good once the review is
  saved. Other edits keep the answers, and withdrawing a review drops all of its answers. The review
  form shows each answer at its tick, and warns of this.
- Each "catches from ticks" tally also gives the number headed off, if any, and keeps each number on
  the same line as its words. On a refereed paper, a kind goes under "Headed off", with all of its
  ticks, if any of them is headed off. A profile shows what was headed off by kind and paper by paper.
- A kind is "warned, but not fixed" on a paper if the referees raised it, some tick of it was answered
  Won't fix or Disagree, and none Fixed. It still counts as foreseen. Blind spots lists those papers
  under each kind, and its total counts each kind on each paper once.
- "Try another journal", in a submitted paper's menu, asks for the next journal, which may be blank,
  and opens a new draft: the paper's next round. It needs no report, and sends no mail. It isn't
  offered, and is refused, while the paper has a next round. Deleting that draft frees it.
- A next round starts with the paper's title, abstract, link, authors and former authors, including
  any who have left. It has no date for reviews, and no reviews, answers, requests, report or history.
  From then on it's a paper like any other, and an edit to one round doesn't change another's details.
- The two pages link to each other, as "Earlier: Joule" and "Next: Solar RRL", with the journal's
  present name, or "no journal named". Papers that were saved before there were rounds have no links.
- While a paper has a next round, it doesn't ask "Heard from the referees?" in anyone's list of things
  to do. Its report can still be entered, changed or removed.
