# Notes

## Open questions about the spec
There are none.

## Rules that must always hold
A *speaker* is whoever added a talk, and everyone else who is signed in is a *listener* to it. A *visitor*, who isn't signed in, sees no talk. *Staff* and *admins* look after accounts, and to a talk they're listeners like anyone else.

Accounts
- Unless open joining is turned on, nobody gets an account without a live invitation, which is one that hasn't been withdrawn or replaced, and hasn't expired. The one exception is the admin that the server's settings name.
- Someone who is invited goes by the name that staff gave them.

Talks
- Only its speaker can change, open, close or delete a talk, even while they're disabled, and nobody can add one under someone else's account.
- Only its speaker sees a draft.
- A talk's outline doesn't change while it has reports.
- A running stopwatch is never lost because of something that a listener did, and nor are its times before they're saved.
- No reload, other tab or edit elsewhere loses a run, or gives a section another's time.
- A run is offered until it's saved or discarded, and always with its own times.
- A talk that was closed with at least five reports never reopens, so nobody can compare the curves before and after one more person reports.
- Deleting a talk deletes its reports, and the record of who wasn't there.

Reports
- A listener has at most one report on a talk, and only they can send, change or withdraw it.
- Reports only change while the talk is open.
- A speaker can't report on their own talk.
- Every stretch lies within the talk.
- A listener's touching or overlapping stretches are joined, and no minute is gained or lost by that.
- Marks are never saved against other sections than they were made on, unless their listener was asked to check.
- Only its listener sees a report, or learns that they sent one.

Talks that someone wasn't at
- Only the person themselves can say that they weren't at a talk, undo it, or learn that they said it. A speaker can't say it of their own talk.
- A talk that someone has cleared away is in none of their lists until they undo it or report on it.
- Clearing a talk away never takes a report back unless its listener was asked about that report, and agreed.

Findings
- Only the speaker sees the curves, and only after closing the talk with at least five reports. Until then they see just how many reports there are.
- The curves and the ranking name nobody.
- A group of one gets no curve. While there's exactly one specialist or one outsider, the speaker gets only the whole audience's curve and totals.
- The whole of a stretch is charged to the section where it began.
- Sections are ranked by the total minutes missed by those who got lost there.

Series
- A series holds only one speaker's talks, and only they learn of it. So a listener isn't sent the ids by which sections are followed from one rehearsal to the next.
- A rehearsal is *finished* once it's closed with at least five reports. A comparison, or a hint in the editor, tells the speaker nothing that they couldn't work out from the findings of their own finished rehearsals, and tells anyone else nothing.
- Every section of either rehearsal is in exactly one row of their comparison.

## Other rules that a user would notice
- Time is counted in whole minutes. A talk has 1 to 40 sections, of 1 to 60 minutes each, and lasts at most 180.
- A speaker can keep up to 300 talks, with up to 20 open at once. An account can save up to 2,000 times in a day.
- The stopwatch rounds each section's end to the nearest minute, and still gives every section 1 to 60. What that adds or cuts is made up in the next section.
- The stopwatch can't be started while the talk is open. One that's already running goes on.
- A device has one run for each talk, and one for "New talk", which all its tabs show. A run goes through the sections that the form had when it began, and keeps that form's title, date and unsaved edits.
- Each time belongs to its section, even if that's renamed or moved elsewhere. A removed section's time is dropped, and an added one keeps its minutes. If sections were added, removed or moved, the editor says so.
- Where a run's outline and an edit elsewhere have changed the same thing, the run's stands, and the editor names what saving would replace. A time always counts as a change.
- What's typed after Finish belongs to its tab, as other typing does. If the talk is edited elsewhere meanwhile, it may only be quoted, beside the run's own times.
- "Discard this run" leaves what the form had before it, unless a report has fixed the outline and there are no earlier times to keep.
- If a report fixes the outline while it's being timed, or before the times are saved, the editor stays. The speaker can keep what it shows, with its date and any unsaved edits, as a new draft, which has to meet the usual limits.
- While a device has a talk's run or its unsaved times, the talk's screen there says so and links back to them. Opening or reopening the talk there asks first, if it has no reports. Cancel in the editor discards the times too.
- A talk's date is only a label. Reports are taken from when the speaker opens the talk until they close it.
- A talk can be closed with fewer than five reports, which shows no curves, and reopened to collect more.
- The speaker sees the count of reports rise, since they need it to know when to close.
- Everyone who is signed in sees the open talks, apart from those that they've cleared away. If over 100 are waiting for their report, the 100 that were added last are listed, and the others' links still work. A closed one is listed only for its speaker and those who reported, though its link still works.
- While a speaker is disabled, their open talks aren't listed as waiting for anyone's report, and use none of the 100 places. Their links and reports still work, and they stay listed for those who have reported.
- "I wasn't there", on a listener's card or screen for a talk, clears that one talk away on all their devices, and frees its place among the 100. Nothing that the speaker does brings it back, though a new rehearsal is listed as usual. It isn't a report, and saying it twice is the same as once.
- If they've reported on it, they're asked first. On an open talk the report is taken back for good. On a closed one it stays and counts, even if the talk reopens, though they can then withdraw it from its link. If the report has come or changed since their screen was drawn, or its talk has closed or reopened, they're refused and nothing changes.
- A cleared talk's link still works. Its screen says "You said that you weren't there", and "I was there" undoes that. So does sending a report, or saving changes to one.
- A report with no stretches says "I followed all of it", and counts toward the five.
- A listener can give each stretch a reason, from a fixed list, since free text would give its author away. A joined stretch keeps the earliest reason that was given in it.
- A section brings someone back if the first minute that they followed again is in it, even if they got lost in that same section. A stretch that runs to the end credits no section.
- "5 of 6 came back" is out of the listeners who missed the minute just before any of that section's minutes.
- Someone who gets lost twice in one section counts there as one listener, with the minutes of both stretches. The same goes for coming back.
- A section that lost just one listener still shows its details: their minutes and reason, and their group if the groups are shown.
- Sections that cost the same share a rank, and are listed in the talk's order. Those that lost nobody aren't listed.
- An unsent report, an unsaved outline or a running stopwatch is kept on the device through a reload, until its author signs out or their session ends. Signing in again on the spot keeps it.
- If the sections change under a listener's unsent marks, even while they're away from the page, their report is refused once, and they're asked to check it. So it is whenever the page can't tell which sections they marked. Each tab's marks are judged by themselves.
- Withdrawing a report, or taking it back by "I wasn't there", clears its form on that device, with any changes that weren't saved. Someone who has sent no report isn't asked, so their unsent marks are kept.
- Where a chart is too narrow for every section's number and starting minute, it shows some of each, spread along the talk.
- "Rehearse again" and "Keep as a new draft" add a rehearsal to the end of that talk's series. Any other talk starts a series of its own, as does each that was saved before there were series. Each rehearsal has its own reports, and counts toward the quotas.
- Where a series has several rehearsals, the speaker sees "Rehearsal 2 of 3", in the order that they were added, whatever their dates or stages. Deleting one renumbers the rest, which stay linked.
- A section stays the same section when it's renamed, moved or retimed. One that's added is new, even under a removed one's title.
- A finished rehearsal can be compared with any earlier finished one in its series, and the latest is offered first. A comparison's address names both, so it says that it isn't there once either is deleted.
- A section's *cost* is the minutes charged to it, divided by the rehearsal's listeners, to one decimal place, with halves rounded up. The change is the later cost minus the earlier, as they're shown. The whole talk's cost comes from all the minutes missed, so it may not be the sum of its column.
- A comparison lists the later rehearsal's sections in order, under their later titles, and then those that were cut, in their old order. "New" and "Cut" go by those two rehearsals alone. There's no verdict.
- Its table can be switched to specialists or outsiders if both rehearsals draw that group's curve, and otherwise the screen says why not. Costs are then the group's minutes over its size, with no counts of who got lost.
- In the editor, a section shows its rank and cost in the latest earlier finished rehearsal, or that it lost nobody there. One that wasn't in that rehearsal shows nothing, even if it was in another.
