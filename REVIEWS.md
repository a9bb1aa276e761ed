# Reviews

The bug below has since been fixed, and items 3, 6, 11, 12 and 13 are settled in NOTES.md.

## 2027-01-09, at 11516c7

I read the server and the page, played scenes with `stet eval`, and called the built server over HTTP.
- **Held up on the server:** strangers and members at routes that aren't theirs, a repeated request, two
  leaders demoting each other at once, odd addresses and dates, and the longest review in 4-byte characters.
  With 600 refereed papers, the catches and the best pair's figure matched a separate count, the five
  queries that read every paper took about 20 ms or less, and their answers were the same after a kill.
  It refused to start on a log that was cut short.
- **Held up on the page:** two authors editing the authors or the report, a review in two tabs, two open
  answer forms, a confirmation overtaken by a new review, a shared browser, Back after trying another
  journal, sorting and searching, random clicks, and chemical formulas as titles on a phone.
- **Not tried:** a real mail relay, `stet release` and backups.

### Bug: inviting someone new can silently give them another person's papers
**Input.** Lena is the leader, and Ann and Di have joined.
1. Lena invites Bo, but gives Cy's address, cy@example.com, by mistake. Nobody uses the link.
2. Ann adds the draft Tin, by Ann and Bo. Di reviews it, with the remarks "sealed words".
3. Lena withdraws Bo's invitation, so People no longer shows Bo or that address.
4. Lena invites Cy at cy@example.com, and Cy accepts.
5. Lena invites Bo at bo@example.com. He accepts, and saves a review of Tin.

**The right answer.** Tin is still by Ann and Bo. Cy can't read Di's review (rule 5 in NOTES.md), and Bo
can't review Tin (SPEC.md, and rule 1). NOTES.md also says that a withdrawn invitee keeps their name
while a paper names them. So step 4 is refused or gives Cy an account with no papers, and step 5 is
refused, with the offer to send Bo's invitation elsewhere. README.md trusts leaders to invite the right
address, but Lena took her mistake back before anyone used it, and steps 4 and 5 have the right ones.

**What it did.** Step 4 says only "The invitation is on its way." Tin then reads "By Ann and Cy", with
no former author and no line of history. Cy reads "sealed words", and is offered "Answer" and "Mark as
submitted". Step 5 is accepted, and Bo is listed among the reviewers of his own paper. The same happens
without step 3.

### For the owner to decide
I saw each of these. README.md or NOTES.md allows it or leaves it open, but it could hurt someone.
1. **Catches can be copied from an earlier round.** Tin's report, which every member can read, raised
   samples and novelty. Ed ticked just those on its next round, whose referees raised them again. He
   went to the top of Foresight, and into all four suggested pairs.
2. **Ticking everything wins.** Ed ticked all sixteen kinds on the one refereed paper. He was in all four
   suggested pairs, and Blind spots showed 100% foreseen and nothing missed.
3. **An author of one round can review another,** which is the open question in NOTES.md. Ed was added
   to Tin's authors after its next round began, and then reviewed that round. Cy reviewed the first
   round, and was made an author of the next.
4. **A second account can review its person's paper.** With "Fay Lee" as an author, "Fay  Lee" with two
   spaces can be invited and review it. The page then shows "By Ann and Fay Lee", and "Fay Lee" as a
   reviewer. A no-break space or a zero-width one also makes a different name. So does "Bob", for a Bo
   who left and comes back at a new address.
5. **A leader can review a draft and also read its sealed reviews,** if an author hasn't accepted yet, by
   sending that invitation to a second address of her own. The history says that it was sent on.
6. **Signing out erases an unsaved review without asking.** Ed's save failed in an outage. Once the
   network was back he signed out, and at his next sign-in the form was blank.
7. **An answer can be dropped with no warning.** Ann answered Cy's tick with Fixed and a note, while Cy's
   save of a new note was on its way. Both were accepted, her answer was gone, and Cy was never warned.
8. **A co-author's untick hides a note that's being typed.** Bo typed a referee's words under samples in
   the report, while Ann unticked samples and saved. His first save was stopped, but with his note out
   of sight, and his second lost it.
9. **A draft can be deleted with a review that its author hasn't seen.** While Ann's confirmation was open,
   Ed reviewed Tin and Di withdrew her review. The number of reviews was the same, so Ann wasn't stopped.
10. **A paper that was turned down without a report stays "With the journal"** in the list, beside its next
    round. An empty report moves it on, but by rule 21 that makes every Fixed tick headed off.

## 2027-01-09, second review, at 863be32

**I found no new bug.** The code hasn't changed since the review above, so its bug is still open.
I looked where that review didn't, with the released server over HTTP and with scenes in Chromium.
- **Mail, through an SMTP relay on the loopback address:** titles with formulas, 4-byte characters or
  SMTP commands, odd addresses, refused and deferred recipients among good ones, a stop during a slow
  delivery, and missing or wrong settings. A deferred request arrived after a kill and an upgrade.
- **Running it:** `stet release` passed, and README.md's `stet run --watch` printed a link that opens.
  Data from 785e4cc, before there were histories, opened with the same figures and a working invitation.
  The release from before next rounds refused this one's data. A second server on the same folder, and
  DATA_THERE=1 with no data, were refused. With its folder replaced while in use, it refused writes and
  lost nothing. ADMIN_EMAIL gave nothing to a member's, an invitee's or a leaver's address.
- **Size:** with 150 members and 1,000 refereed papers, each with five reviews with the longest notes,
  the slowest query took 0.25 s. Foresight was the same after a kill.
- **The page:** an open suggestion through a rename, a new author, a demotion and an outage; unsaved forms
  restored over someone else's save; typing during a slow save; a session that ends under a form or a
  confirmation; signing out offline or in another tab; the author picker by keyboard; and odd names and
  links. An outsider's open page was sent nothing when a sealed review or answer changed.
- **Not tried:** a relay with TLS or a login, and backups. `stet deploy docker`, which writes out/backup,
  doesn't run with this copy of the toolchain, since it lacks stet-service-files.

### For the owner to decide
I saw each of these. None breaks a rule as it's written, but each could hurt someone. The numbers go on
from the list above.

11. **A removed leader can come back by an invitation that they sent.** Max, a leader, invited "Zed" as a
    leader, at an address that he could read. Lena marked Max as having left. Three days later the link
    still worked, and Zed marked Lena as having left. People lists the invitation, but not who sent it.
12. **A co-author who has left can't be named, so can later review their own paper.** Bo left before Ann
    added their paper, and the form wouldn't take him. Once he was let back in, he was in its suggested
    pair, and his review was accepted. NOTES.md doesn't say that a leaver can't be put on a paper.
13. **Deleting a next round forgets who was its author.** Ed was added to Tin's next round, and read Cy's
    sealed review. He deleted the draft, and Ann tried another journal. Ed wasn't a former author of that
    round, and reviewed it. Unlike in 3, no page is left to show that he was ever an author.
14. **An unsaved review shows only on its own form.** Cy added a tick to his saved review, and followed the
    link to the paper. That page didn't say that anything was unsaved, and Ann's submission locked the
    review without the tick. There's no reminder there after a save that failed in an outage either.
15. **The leader isn't told when someone can't be reached.** An invitation or a request that the relay
    refuses shows only in the server's log. An expired invitation still reads "Invited". Lena asked two
    such invitees, who couldn't sign in to review or decline, and "Choose reviewers" left her list.
16. **A clash over the authors doesn't show the other person's list.** Bo added Cy while Ann was adding Di.
    She was offered "Keep mine" or "Use theirs", with no mention of Cy, and keeping hers took him off the
    paper. A clash over the report's remarks does quote the other text.
17. **Next pair ignores a name that's typed but not picked.** With "Di" in the field for those to leave
    out, it still suggested Bo and Di. The paper's form stops at the same slip.
18. **A long name makes a draft's page wider than a phone, for a leader.** At 360 pixels, the button "Ask
    María del Carmen Fernández-Gutiérrez de la Torre and Mei Tanaka" runs off the screen.
