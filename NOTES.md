# Notes

## Open questions about the spec
There are none.

## Rules that must always hold
A *speaker* is whoever added a talk, and everyone else who is signed in is a *listener* to it, even staff and admins. A talk is *finished* once it's closed with at least five reports.

Accounts
- A visitor who isn't signed in sees no talk.
- Unless open joining is on, nobody gets an account without an invitation that hasn't been withdrawn or replaced, and hasn't expired. The one exception is the admin that the server's settings name.
- Someone who is invited goes by the name that staff gave them.

Talks
- Only its speaker can add, change, open, close or delete a talk, or see it while it's a draft.
- A talk's outline doesn't change while it has reports.
- A finished talk never reopens, so nobody can compare the curves before and after one more person reports.
- Deleting a talk deletes its reports, and the record of who wasn't there.
- A timed run is offered until it's saved or discarded, and always with each section's own time. No reload, other tab, edit elsewhere or act of a listener loses it.

Reports
- A listener has at most one report on a talk, and its speaker has none. Only they can send, change or withdraw it, and only while the talk is open.
- Only its listener sees a report, or learns that they sent one.
- Every stretch lies within the talk. A listener's touching or overlapping stretches are joined, and no minute is gained or lost by that.
- Marks are never saved against other sections than they were made on, unless their listener was asked to check.

Talks that someone wasn't at
- Only the listener themselves can say that they weren't at a talk, undo it, or learn that they said it.
- A talk that someone has cleared away is in none of their lists until they undo that, or send or change a report on it.
- Clearing a talk away takes a report back for good if the talk is open, and leaves it to count if the talk is closed, even if that reopens. Either way its listener is asked first, and nothing changes if the report has come or changed since their screen was drawn, or the talk has closed or reopened.

Findings
- Only the speaker sees the curves and the ranking, which name nobody, and only once the talk is finished. Until then they see just how many reports there are.
- A group of one gets no curve. While there's exactly one specialist or one outsider, the speaker gets only the whole audience's curve and totals.
- The whole of a stretch is charged to the section where it began, and sections are ranked by the minutes that they're charged.

Series
- A series holds only one speaker's talks, and only they learn of it. So a listener isn't sent the ids by which sections are followed from one rehearsal to the next.
- A comparison, or a hint in the editor, tells the speaker nothing that they couldn't work out from the findings of their own finished rehearsals, and tells anyone else nothing.
- Every section of either rehearsal is in exactly one row of their comparison.

## Other rules that a user would notice
Timed runs
- The stopwatch rounds each section's end to the nearest minute, and still gives every section 1 to 60. What that adds or cuts is made up in the next section.
- The stopwatch can't be started while the talk is open.
- A device has one run for each talk, and one for "New talk", which all its tabs show. A run goes through the sections that the form had when it began, and keeps that form's title, date and unsaved edits.
- If the outline is edited elsewhere, each time follows its section. A removed section's time is dropped, an added one keeps its minutes, and the editor says if sections were added, removed or moved. Where both sides have changed the same thing, the run's stands, and the editor names what saving would replace. A time always counts as a change.
- What's typed after Finish belongs to its tab. If the talk is edited elsewhere meanwhile, it may only be quoted, beside the run's own times.
- "Discard this run" leaves what the form had before it, unless a report has fixed the outline and there are no earlier times to keep. Cancel in the editor discards the times.
- If a report fixes the outline before a run is saved, the editor stays. The speaker can keep what it shows as a new draft, which has to meet the usual limits.
- While a device has a talk's run, the talk's screen there says so and links back to it. Opening or reopening the talk there asks first, if it has no reports.

Talks and lists
- A talk's date is only a label, which doesn't decide when reports are taken.
- A talk can be closed with fewer than five reports, and reopened to collect more.
- Everyone who is signed in sees the open talks. If over 100 are waiting for their report, the 100 that were added last are listed. A disabled speaker's talks, and those that the listener has cleared away, aren't waiting and use none of those places.
- A closed talk, or a disabled speaker's, is listed for those who have reported on it. A talk's link works whether or not it's listed.
- "I wasn't there", on a talk's card or screen, clears that one rehearsal away on all the listener's devices. It isn't a report, and saying it twice is the same as once. The talk's screen then says "You said that you weren't there", and "I was there" undoes it.

Reports
- A report with no stretches says that its listener followed the whole talk, and counts toward the five.
- A listener can give each stretch a reason, from a fixed list, since free text would give its author away. A joined stretch keeps the earliest reason that was given in it.
- An unsent report, an unsaved outline or a run is kept on the device through a reload, until its author signs out or their session ends.
- If the sections change under a listener's unsent marks, or the page can't tell which sections they marked, their report is refused once. Each tab's marks are judged by themselves.
- Withdrawing a report, or taking it back by "I wasn't there", clears its form, with any changes that weren't saved. Someone who has sent no report isn't asked, so their unsent marks are kept.

Findings
- A section brings someone back if the first minute that they followed again is in it, even if they got lost in that same section. A stretch that runs to the end credits no section.
- "5 of 6 came back" is out of the listeners who missed the minute just before any of that section's minutes.
- Someone who gets lost twice in one section counts there as one listener, with the minutes of both stretches. The same goes for coming back.
- Sections that cost the same share a rank, and are listed in the talk's order. Those that lost nobody aren't listed.
- Where a chart is too narrow for every section's number and starting minute, it shows some of each, spread along the talk.

Series
- "Rehearse again" and "Keep as a new draft" add a rehearsal to the end of that talk's series, and any other talk starts a series of its own. Each rehearsal has its own reports, and counts toward the quotas.
- Where a series has several rehearsals, the speaker sees "Rehearsal 2 of 3", in the order that they were added, whatever their dates or stages. Deleting one renumbers the rest, which stay linked.
- A section stays the same section when it's renamed, moved or retimed. One that's added is new, even under a removed one's title.
- A finished rehearsal can be compared with any earlier finished one in its series, and the latest is offered first. A comparison's address names both, so it says that it isn't there once either is deleted.
- A section's *cost* is the minutes charged to it, divided by the rehearsal's listeners, to one decimal place, with halves rounded up. The change is the later cost minus the earlier, as they're shown. The whole talk's cost comes from all the minutes missed, so it may not be the sum of its column.
- A comparison lists the later rehearsal's sections in order, under their later titles, and then those that were cut, in their old order. "New" and "Cut" go by those two rehearsals alone. There's no verdict.
- Its table can be switched to specialists or outsiders if both rehearsals draw that group's curve, and otherwise the screen says why not. Costs are then the group's minutes over its size, with no counts of who got lost.
- In the editor, a section shows its rank and cost in the latest earlier finished rehearsal, or that it lost nobody there. One that wasn't in that rehearsal shows nothing, even if it was in another.
