# Reviews
The bugs below have been fixed, apart from the first review's fourth, on Withdraw. The owner has settled the questions. A talk's screen now mentions unsaved times, and README.md gives the rest as limits.

## 2027-01-09, at d46f907
### What was tried
- **The built server.** The findings of 150 random talks, some with reports taken back, matched a minute-by-minute model written apart from the project's. Also tried: a visitor, a listener and an admin on the speaker's calls, 40 races between "I wasn't there" and the close, the largest talk with 40 listeners, oversized reports, odd titles, inviting or joining under a taken address, a kill and restart, and a journal cut short, which it refuses. None of that went wrong.
- **The page, in scenes.** "I wasn't there" with lost, late and repeated requests, double clicks and a second tab or device; the stopwatch across reloads, tabs, days, an outage and a session's end; a comparison worked out by hand; the CSV; dates from year 1 to 9999; and a phone's width.

### Bugs, worst first
The sample talk is Motivation 4, Braiding 6, Results 8 and Outlook 2 minutes.

1. **A timed run on "New talk" is lost if the outline was typed the day before.**
   - Input: on /new, type a title and three sections, and leave the tab open overnight. Choose "Time it as I speak", and press Next after 10 minutes and again after 10 more. Reload 4 minutes later.
   - Right: "Section 3 of 3", and Finish fills in 10, 10 and 4. NOTES.md says that an unsaved outline and a running stopwatch are kept through a reload.
   - Seen: an empty form, under a stopwatch that says "Section 3 of 1" and blocks "Continue here". Finish says "The times are filled in", but keeps only the first, in the empty form. "Continue here" then gives 5, 5 and 5, and the run is gone.
   - The stopwatch also finds just one section after Back and "New talk", or after a reload in a run that crosses midnight. On any day, opening /new in a second tab during a run shows "Section 2 of 1", and Finish there ends the run in both tabs, leaving the first tab's outline untimed.
2. **The stopwatch's times go to the wrong sections, with no warning, if the outline is edited elsewhere during a run.**
   - Input: Ann times the sample on her phone, with 2 minutes for Motivation and 11 for Braiding. During Results she removes Motivation on her laptop, and saves. After 7 minutes of Results she presses Finish on the phone, and then Save.
   - Right: Braiding 11 and Results 7, or else a warning that the sections have changed. Every curve and charge rests on these times.
   - Seen: the stopwatch jumps to Outlook, and Save stores Braiding 2, Results 11 and Outlook 7 at the first press.
3. **With a second tab, marks that were made on an old outline are accepted with no warning.**
   - Input: Bo chooses his background and ticks all of Braiding, minutes 4 to 10, and doesn't send. Ann removes Motivation. Bo opens the link in a second tab of the same browser, and marks any minute there. He goes back to the first tab, and presses "Send report".
   - Right: he's refused once and asked to check, as NOTES.md says.
   - Seen: minutes 4 to 10 are saved at the first press. They're now the end of Braiding and half of Results.
4. **Withdraw leaves the report in another tab's form** (minor).
   - Input: Bo has reported minutes 3 to 6. He marks minute 7 in one tab without saving, and withdraws in a second tab of the same browser.
   - Right: NOTES.md says that withdrawing clears the form on that device. "I wasn't there" does clear both tabs.
   - Seen: the first tab still has all four minutes marked. "Send report" there is stopped at the first press.

### For the owner to decide
- **Should a report that its author has disowned count?** Bo reports on the wrong talk, and Ann closes it with that one report. He chooses "I wasn't there", and is told that it stays. She reopens it, which he doesn't see in any list, and closes it after four more. His report makes up the five, and is in the curves. NOTES.md asks about closed talks, but its reason doesn't reach one that has never had curves.
- **Should staff be able to make up an audience?** A speaker on the staff invited ann+0@ to ann+3@ her own domain, sent four empty reports, and read the one real listener's minutes and group. README.md names this gap.
- **Should a section that lost one listener give their group?** It says "1 by specialists, 0 by outsiders" when only two specialists came. README.md names this too.
- **Should unsent work outlast a session's end?** A session ends 30 days after its sign-in, even in mid-talk. Signing in again on the spot keeps a running stopwatch, but reloading first erases it, and unsent marks too. NOTES.md says that they're kept until their author signs out.
- **Should Finish be undoable?** A double click on the stopwatch's last "Next" also presses Finish, so the last section can't be timed.

## 2027-01-09, second review, at f683608
The code is the same as for the review above, so its bugs and questions still stand.

### What was tried
- **The built page, in Chromium.** Killing the browser, swipes and taps on a phone, double clicks that fall through the stopwatch, Escape, nine tabs, jumping between two editors in the history, Back after a sign-out, and the findings of 250 listeners on 40 sections.
- **The page, in scenes.** Finished times that haven't been saved, 24 mixes of outline edits from two devices, marking while a report is on its way, reasons as stretches join, closing and reopening under unsent marks, odd minutes such as "1,5", ties among 14 sections, other languages and time zones, a full disk or device, a power cut, being disabled in mid-report, and random steps.
- **Accounts, on the built server.** Two admins demoting each other in 60 races, staff acting on an invited admin, ADMIN_EMAIL naming a member, an invitee or a disabled admin, and a second server on the same data. Nothing went wrong in the server.

### Bugs, worst first
The sample talk is the one above. Ann's run takes 2, 9, 7 and 3 minutes.

1. **After the browser is killed, marks that were made on an old outline are accepted with no warning.** It takes only one tab.
   - Input: Bo chooses his background and ticks all of Braiding, minutes 4 to 10. Half a minute later his browser is killed (SIGKILL). Ann removes Motivation. Bo opens the link again, finds his marks put back, and presses "Send report".
   - Right: he's refused once and asked to check. NOTES.md promises that "even while they're away from the page".
   - Seen: minutes 4 to 10 are saved at the first press, and are now the end of Braiding and half of Results. That happened with the kill 3, 15 and 30 seconds after marking. With it 90 seconds after, he was refused as he should be.
2. **"Back to your timed run" can lead to the untimed outline, and "Keep as a new draft" then saves that.**
   - Input: Ann finishes her run and hasn't saved. The talk is opened, and Bo reports. In a second tab she opens the talk, and presses "Back to your timed run" and then "Keep as a new draft".
   - Right: a draft with 2, 9, 7 and 3. The notice above the button says "with the times that you took", and NOTES.md says that the editor stays until she keeps or discards them.
   - Seen: the draft has 4, 6, 8 and 2. The first tab's editor turns into "Listeners have marked this outline", with her times only quoted under it, to copy by hand. The second tab did offer "Continue here", which works, but it's at the end of some 20 stray lines such as "1", "min" and "Add a section".
   - With one tab, the same untimed draft is saved if she leaves the editor after Finish, renames a section on another device, and goes back to Edit, and Bo then reports.
3. **A timed run is still offered after it's been saved or discarded** (minor).
   - Input: as in 2, but in the first tab. She presses "Keep as a new draft", and reloads before the reply comes.
   - Right: the times have been kept, so the editor goes, as it does without the reload.
   - Seen: the page says that the form was saved, but shows 4, 6, 8 and 2, and still offers to keep "the times that you took". Pressing that adds an untimed "Rehearsal 3 of 3". A talk also gets "Back to your timed run" at its first report, with no run to go back to, if she reloaded during an ordinary Save, or reloaded after Finish and pressed "Discard".

### For the owner to decide
- **Should a running stopwatch outlast a killed browser?** NOTES.md only promises a reload. Killed 35 seconds after it was started, the run was gone. Killed 10 seconds after a "Next", it came back in the section before, with no notice.
- **Should "Discard this run" ask first?** It's just under "Next", which is pressed in mid-talk, and one press loses the run for good.
- **Should times that were typed by hand outlast a report, as the stopwatch's do?** If the first report comes while Ann is correcting an open talk's minutes, her editor goes, and her edits are only quoted.
- **Should a talk's screen say that it has unsaved times?** If Ann presses Finish and leaves without saving, it shows the old times and offers "Open for reports". It only mentions the run once a report has fixed the wrong times.
- **Should a disabled account's report count?** Four made-up accounts sent empty reports, and an admin disabled them while the talk was open. Ann still closed it with five, and the curve was the one real listener's report. README.md names this gap, but staff have no way to mend it.
