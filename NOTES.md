# Notes

## Open questions about the spec
- **Should a group of one get a curve?** The spec asks for separate curves and for no names. If one specialist reports, the specialists' curve is that person's report, and the speaker can usually guess whose. So while either group has exactly one person, the speaker gets only the whole audience's curve and totals. `smallest_group` in share/findings.stet sets this.
- **Should a section that lost one person show its details?** Its row has that listener's minutes and reason, and their group if the groups are shown. It names nobody, and the spec asks for every section's cost, so it's shown. But in a group of two, the speaker has an even chance of guessing whose it is.
- **Can a talk be closed with fewer than five reports?** Here it can, and the speaker sees no curves. They can reopen it to collect more.
- **Who belongs to the institute?** Here anyone who confirms an email address can join, and one mailbox is enough for many accounts (ann+1@, ann+2@). A speaker who adds four empty reports that way sees a single real listener's report in full, which defeats the minimum of five. Admitting people by invitation (share/joining.stet) stops that, except for a speaker who is staff and can invite themselves.
- **Should names be checked?** Here people choose their own, and two can have the same. So someone can open a talk under a colleague's name and title, and get the curves that were meant for them. Invitations would stop that too.
- **Should the speaker see the count of reports as it rises?** Here they do, so a speaker who asks one person to report can tell whether they did. They could instead be told only whether there are five.
- **Who can take down a talk?** Here only its speaker. So a talk that's abusive, or whose speaker has left or been disabled, stays open on everyone's first screen. Staff could be allowed to close one.
- **Are the quotas right?** The spec gives none. They're under "Other rules", and in share/quotas.stet.

## Rules that must always hold
A *speaker* is whoever added a talk, and everyone else who is signed in is a *listener* to it. A *visitor*, who isn't signed in, sees no talk. *Staff* and *admins* look after accounts, and to a talk they're listeners like anyone else.

Talks
- Only its speaker can change, open, close or delete a talk, and nobody can add one under someone else's account.
- Only its speaker sees a draft.
- A talk's outline doesn't change while it has reports.
- A talk that was closed with at least five reports never reopens, so nobody can compare the curves before and after one more person reports.
- Deleting a talk deletes its reports.

Reports
- A listener has at most one report on a talk, and only they can send, change or withdraw it.
- Reports only change while the talk is open.
- A speaker can't report on their own talk.
- Every stretch lies within the talk.
- A listener's touching or overlapping stretches are joined, and no minute is gained or lost by that.
- Only its listener sees a report, or learns that they sent one.

Findings
- Only the speaker sees the curves, and only after closing the talk with at least five reports. Until then they see just how many reports there are.
- The curves and the ranking name nobody.
- The whole of a stretch is charged to the section where it began.
- Sections are ranked by the total minutes missed by those who got lost there.

## Other rules that a user would notice
- Time is counted in whole minutes. A talk has 1 to 40 sections, of 1 to 60 minutes each, and lasts at most 180.
- A speaker can keep up to 300 talks, with up to 20 open at once. An account can save up to 2,000 times in a day.
- The stopwatch rounds each section's end to the nearest minute, and still gives every section 1 to 60. What that adds or cuts is made up in the next section.
- A talk's date is only a label. Reports are taken from when the speaker opens the talk until they close it.
- Everyone who is signed in sees the open talks. If over 100 are waiting for their report, the 100 that were added last are listed, and the others' links still work. A closed one is listed only for its speaker and those who reported, though its link still works.
- A report with no stretches says "I followed all of it", and counts toward the five.
- A listener can give each stretch a reason, from a fixed list, since free text would give its author away. A joined stretch keeps the earliest reason that was given in it.
- A section brings someone back if the first minute that they followed again is in it, even if they got lost in that same section. A stretch that runs to the end credits no section.
- Someone who gets lost twice in one section counts there as one listener, with the minutes of both stretches. The same goes for coming back.
- Sections that cost the same share a rank, and are listed in the talk's order. Those that lost nobody aren't listed.
- An unsent report, an unsaved outline or a running stopwatch is kept on the device through a reload, until its author signs out.
- If the sections change under a listener's unsent marks, even while they're away from the page, their report is refused once, and they're asked to check it.
- Withdrawing a report clears its form, with any changes that weren't saved.
