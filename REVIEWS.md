# Reviews

## 2027-01-09, at 11516c7

I read the server and the page, played scenes with `stet eval`, and called the built server over HTTP.
- **Held up on the server:** strangers and members at routes that aren't theirs, a repeated request, two
  leaders demoting each other at once, odd addresses and dates, and the longest review in 4-byte characters.
  With 600 refereed papers, the catches and the best pair's figure matched a separate count, the five
  queries that read every paper took about 20 ms or less, and their answers were the same after a kill.
  It refused to start on a log that was cut short.
- **Held up on the page:** two authors editing the authors or the report, a review in two tabs, two open
  answer forms, a confirmation overtaken by a new review, a shared browser, Back after trying another
  journal, sorting and searching, random clicks, and chemical formulas as titles on a phone.
- **Not tried:** a real mail relay, `stet release` and backups.

### Bug: inviting someone new can silently give them another person's papers
**Input.** Lena is the leader, and Ann and Di have joined.
1. Lena invites Bo, but gives Cy's address, cy@example.com, by mistake. Nobody uses the link.
2. Ann adds the draft Tin, by Ann and Bo. Di reviews it, with the remarks "sealed words".
3. Lena withdraws Bo's invitation, so People no longer shows Bo or that address.
4. Lena invites Cy at cy@example.com, and Cy accepts.
5. Lena invites Bo at bo@example.com. He accepts, and saves a review of Tin.

**The right answer.** Tin is still by Ann and Bo. Cy can't read Di's review (rule 5 in NOTES.md), and Bo
can't review Tin (SPEC.md, and rule 1). NOTES.md also says that a withdrawn invitee keeps their name
while a paper names them. So step 4 is refused or gives Cy an account with no papers, and step 5 is
refused, with the offer to send Bo's invitation elsewhere. README.md trusts leaders to invite the right
address, but Lena took her mistake back before anyone used it, and steps 4 and 5 have the right ones.

**What it did.** Step 4 says only "The invitation is on its way." Tin then reads "By Ann and Cy", with
no former author and no line of history. Cy reads "sealed words", and is offered "Answer" and "Mark as
submitted". Step 5 is accepted, and Bo is listed among the reviewers of his own paper. The same happens
without step 3.

### For the owner to decide
I saw each of these. README.md or NOTES.md allows it or leaves it open, but it could hurt someone.
1. **Catches can be copied from an earlier round.** Tin's report, which every member can read, raised
   samples and novelty. Ed ticked just those on its next round, whose referees raised them again. He
   went to the top of Foresight, and into all four suggested pairs.
2. **Ticking everything wins.** Ed ticked all sixteen kinds on the one refereed paper. He was in all four
   suggested pairs, and Blind spots showed 100% foreseen and nothing missed.
3. **An author of one round can review another,** which is the open question in NOTES.md. Ed was added
   to Tin's authors after its next round began, and then reviewed that round. Cy reviewed the first
   round, and was made an author of the next.
4. **A second account can review its person's paper.** With "Fay Lee" as an author, "Fay  Lee" with two
   spaces can be invited and review it. The page then shows "By Ann and Fay Lee", and "Fay Lee" as a
   reviewer. A no-break space or a zero-width one also makes a different name. So does "Bob", for a Bo
   who left and comes back at a new address.
5. **A leader can review a draft and also read its sealed reviews,** if an author hasn't accepted yet, by
   sending that invitation to a second address of her own. The history says that it was sent on.
6. **Signing out erases an unsaved review without asking.** Ed's save failed in an outage. Once the
   network was back he signed out, and at his next sign-in the form was blank.
7. **An answer can be dropped with no warning.** Ann answered Cy's tick with Fixed and a note, while Cy's
   save of a new note was on its way. Both were accepted, her answer was gone, and Cy was never warned.
8. **A co-author's untick hides a note that's being typed.** Bo typed a referee's words under samples in
   the report, while Ann unticked samples and saved. His first save was stopped, but with his note out
   of sight, and his second lost it.
9. **A draft can be deleted with a review that its author hasn't seen.** While Ann's confirmation was open,
   Ed reviewed Tin and Di withdrew her review. The number of reviews was the same, so Ann wasn't stopped.
10. **A paper that was turned down without a report stays "With the journal"** in the list, beside its next
    round. An empty report moves it on, but by rule 21 that makes every Fixed tick headed off.
