# Notes

## Open questions
None.

## Rules that must always hold
A tick is one reviewer's tick of one kind of weakness. A round is one paper, and "Try another journal"
gives a manuscript its next.

1. Nobody sees or does more than this table gives them.

   | Who | Sees | Does |
   |-|-|-|
   | A visitor, or someone who has left | Nothing | Nothing. People join only by invitation |
   | A member | Every paper, who has reviewed it, their own reviews and the answers to them, all reviews and answers of submitted papers, the referees' reports, each paper's history and the statistics | Adds papers of their own. Reviews other people's drafts, asked or not. Declines a request |
   | A paper's current author | Also its reviews and their answers, as they come in | Edits it. While it's a draft, answers its ticks, deletes it or marks it as submitted. After that, enters the referees' report or tries another journal |
   | A group leader | What a member sees, and the suggested reviewers and everyone's email address | What a member does. Adds or edits any paper, deletes any draft, tries another journal for any submitted paper, asks for reviews of a draft, and manages people |

2. Nobody can review a round if they are or were an author of it or of an earlier one, whenever they
   were added and wherever their invitation was sent.
3. Until a paper is submitted, only its current authors and the reviewer can read a review, or learn
   anything of an answer to it, even that there is one.
4. Only its reviewer writes or changes a review. It goes only if they withdraw it, or the draft is deleted.
5. An answer is given only to a tick as it stands, and never outlasts that tick or its note.
6. A submitted paper stays submitted and is never deleted, and none of its reviews or answers is added,
   changed or removed.
7. A deleted draft's reviews, answers, requests and history go with it, and nothing links to it.
8. A paper has at most one next round. Starting or deleting that changes nothing of the earlier paper's
   details, reviews, answers, report or history, and nobody's figures.
9. A paper's history has its submission and every change to its report, with who did it and when. Its
   lines never change, and go only with a deleted draft.
10. Every paper that has a report is scored once, with all of its reviews, however old it is. A tick is a
    catch if that paper's report raises its kind, however it was answered. It's headed off if it was
    answered Fixed and the report doesn't raise its kind, so no tick is both.
11. The suggested reviewers are two different people, and no other eligible pair's catches cover more
    kinds, each counted once. Answers never sway the pairs or their order. Nobody is eligible before they've
    joined, after they've left, or for a paper that they can't review or have declined.
12. Nobody else can change the address of someone who has joined, and no invitation puts another person's
    name on someone's papers.
13. An invitation lets nobody in once its sender has stopped being a leader, unless it was sent before
    senders were saved.

## Other rules

### People
- An invitee can be an author, or be asked for a review by hand. Someone who has left can be picked as an
  author, marked "(has left)". A withdrawn invitee can stay on a paper, but can't be put on one.
- Until it's accepted, an invitation can be sent again or to another address, even if it was withdrawn.
  That ends the old link and frees the old address. Whoever accepts has the invitee's name, role, requests
  and place on every paper, though a request's mail isn't sent again. The new address can't be anyone
  else's, even a leaver's or a withdrawn invitee's. People offers this in the invitee's menu, and when it
  refuses a name that an invitee holds.
- An invitation's sender is whoever last sent it. When they leave or are made a member, its link ends for
  good, mail that's still waiting isn't sent, and "Forgot your password?" gives no other. People shows
  "Needs a new link" until any leader sends one.
- An invitation or a rename is refused if someone else has that name, ignoring capitals and spaces at its
  ends. Leavers and invitees count. A withdrawn invitee counts only while a paper names them as an author
  or former author, and can't come back under a name that has since been taken.
- Inviting another name at an invitee's address renames that invitee, withdrawn or not. While a paper
  names them it's refused, with whose invitation it is and how to send it elsewhere.
- ADMIN_EMAIL's leader is called "Group leader" until they rename themselves, even if that name is taken.
  People who share a name can keep it, and change its capitals.

### Papers and rounds
- A paper's details can be edited after submission. That's how a leader hands on a paper whose author has
  left. Its page names everyone who has been taken off its authors.
- A reviewer can't be made an author of that round or an earlier one, unless they first withdraw their
  review. They can be made an author of a later round, and keep their catches.
- Being added to an earlier round's authors gives no rights in a later round, whose page doesn't name them.
  If an old release saved their review of it, that's scored. They can withdraw it from a draft, but can't
  change it.
- Submitting or deleting a paper is refused once if its title or its number of reviews has changed since
  the person saw it.
- "Try another journal" asks for the journal, which may be blank. It needs no report and sends no mail, and
  is neither offered nor accepted while the paper has a next round. The new draft starts with just the
  paper's title, abstract, link, authors and former authors, including any who have left, and an edit to
  one round doesn't change another.
- Two rounds link to each other, as "Earlier: Joule" and "Next: Solar RRL", with the journal's present name
  or "no journal named". The earlier one stops asking "Heard from the referees?", but still takes a report.
- A history reads oldest first, under people's present names. A report's entry, change or removal lists the
  kinds that were added and dropped. New notes or remarks are a change with no kinds, and a save that
  changes nothing adds no line. It also says when an author's or former author's invitation went to another
  address, without either address.

### Requests, reviews and reports
- Each request is mailed once. Someone who has declined can be asked again only after a leader takes them
  off that paper's list.
- A request lapses when its person reviews, leaves or becomes an author of that round or an earlier one, or
  the paper is submitted. It stands again if they're let back in, or withdraw their review.
- The date by which reviews are wanted is a reminder. Only submission locks them.
- A review or a report with no ticks is valid, and says that nothing on the list was found.
- The authors can correct or remove a report, and the statistics follow at once.
- A paper, review or report that hasn't been saved is kept in that browser until it's saved or discarded.
  Signing out, from any screen or tab, first lists what it would erase, with each paper's title if the
  server can give it. One whose save is still being tried can't be erased: it's saved, or is there at its
  writer's next sign-in.

### Answers
- An answer is Fixed, Won't fix or Disagree, with an optional note. Any current author can change or clear
  it. It shows the present name of whoever last gave it, and stays if they leave or are taken off the paper.
- Giving, changing or clearing an answer is refused unless the tick, its note and its answer are now as the
  author saw them. What they typed stays in the form, or is quoted if the form has gone.
- A reviewer who unticks a kind, changes its note or withdraws drops its answer for good, even if they then
  put the tick back. Their form shows each answer at its tick, and warns of this.
- Authors see how many ticks are unanswered on a draft's page, in their list of things to do and when they
  confirm its submission, which it doesn't stop. The page marks those ticks, and can show them alone.

### Figures
- Catches don't fade, and stay in the statistics when their person leaves.
- Of pairs that cover equally many kinds, the one with more catches comes first, and after that they go by
  name. No pair is suggested until someone eligible has a catch.
- A weakness is "missed by everyone" only on a paper that had a practice review. Drafts and the review form
  point out up to three kinds that the group has missed more often than foreseen.
- A "catches from ticks" tally also gives the number headed off, if any, and keeps each number on the same
  line as its words. A paper's page puts a kind under "Headed off", with all of its ticks, if any of them
  is. A profile shows those by kind and by paper.
- A kind is "warned, but not fixed" on a paper if the referees raised it, some tick of it was answered
  Won't fix or Disagree, and none Fixed. It counts as foreseen too. Blind spots lists those papers under
  each kind, and its total counts each kind on each paper once.
