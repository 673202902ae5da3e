# Notes

## What must always hold
1. A story that's called complete has exactly the chapters of one contents listing, in that order and at those revisions.
2. No text or comment is ever filed under another chapter, however the chapters move while they're fetched. A fuller contents page that's believed removes every text and comment that the shorter one misfiled.
3. Once any coauthor's withdrawal is known, the story isn't fetched or saved any more, and its copy is removed, along with its entry on the front page. A link in its folder is left, with its target, and the story then fails: a withdrawal never claims to have removed a copy when only a link to it went. Nothing else removes a story. A withdrawal that the site shows before a rescue's last text or comment arrives leaves no copy, provided that the site keeps answering, even when time runs out.
4. A chapter that's held isn't fetched again just because it moved, or because the run was stopped. The exception is one that a fuller contents page shifts.
5. The site never gets requests faster, or more of them at once, than the volunteer allowed.
6. Every story that isn't complete or withdrawn is on the list of partial rescues.
7. A crash, a power cut or a site that has gone never spoils what was rescued before.
8. A rescued comment is never lost while its chapter stays, unless the chapter is left out for a whole rescue, which passes for deleted, or a fuller contents page shifts it. A shifted chapter's comment stays if it was held before that version, and the last listing saved at an earlier version had every chapter that the fuller page adds.
9. A blank text never replaces a held one that isn't blank.
10. With `--stop-after`, no comments are asked for until every listed story's turn at texts has ended, and no unlisted story until every listed story's last turn has.
11. On a healthy site that doesn't change, timed rescues that are repeated until done fetch no text or comment twice, and give the same editions as one plain rescue. A blank text is the exception, since each rescue asks for it again.
12. Every link on a newly written front page opens a page of that entry's own story.
13. Titles, names and openings show on the front page as written, and never act as markup.
14. A folder that's refused is left exactly as it was.

## Other rules
- The site serves the three kinds of JSON page that README.md describes. A chapter's page doesn't say which chapter it is, so the contents page has to have a version that goes up at every edit.
- The site's pages are taken at their word unless two contradict each other, or a text is blank.
- An author withdraws either on the site or by telling a volunteer, who runs `withdraw`. That still works once the site has closed.
- A deleted story isn't a withdrawal, since a closing site may answer 404 for everything. The copy is kept, and the run says that the story couldn't be checked.
- Consent can't be given again on the site alone, because a coauthor who withdraws and then leaves the story would look the same. A volunteer has to delete the story's file in withdrawn/.
- A withdrawal on the site is noticed when the story's contents are next read: after the current batch of up to 16 pages of text or comments, with their retries. If the story is finished, that's at the end of the rescue, or else in the next one.
- For the reading at the end of a rescue, a story's last reading "succeeded" if it gave a listing with every author's consent, even one that was then refused as older or contradictory. Stories that are off the list or have a damaged file are read too. That reading is never saved, even if it's a fuller page.
- One author's `"consents": false` is a withdrawal whatever the page's status and whatever else is wrong with it, as long as it's JSON. An answer that's retried isn't read.
- A story that's in the archive but off the list is kept as it is. Each rescue still checks its authors' consent, and reports on it.
- A contents page that doesn't give every author's consent, lists no chapters, lists one twice, is older than one read before, or has lost, reordered or revised a chapter without raising its version ends that story's fetching for the run, and removes nothing.
- A shifted chapter that keeps its earlier comments has a whole thread only if it had one before that version. Each fuller page is judged by itself, by all the chapters that it adds, even at the end.
- A story is complete or partial by the newest listing that was read. If it becomes partial, its earlier complete edition stays. With no saved listing it's partial: "an earlier edition is kept" if edition.json or edition.html is there, and otherwise "nothing rescued", even if held/ has pieces.
- A chapter whose comments were never fetched keeps its story partial. If only newer comments can't be fetched, the story is "complete, but may be out of date". `report` says that whenever the saved listing names a newer comment than is held, and so does a rescue of a story that's off the list.
- A blank text's caveat follows any other reason, in parentheses of its own, and is given for a partial story too. A failed request for a text that's held as blank adds no reason.
- A held blank text only keeps `(time ran out)` off a line if nothing else is lacking. Otherwise the line has both.
- A blank text that's refused, to keep an earlier revision's, is a reason like a failed request: a line gives only the first of those, at the position that its chapter had then. It's dropped if the chapter is revised or deleted later in the run. `report` doesn't give it, since nothing is saved.
- A thread is unfinished if one of its pages fails, or if it ends before the newest comment that was listed or held, unless the next listing shows that those comments were deleted. What came of it is still added to the held comments. If it has never come whole, it's shown in partial.html and keeps its story partial, even once the site lists no comments. If it has, there's no caveat unless the run's last listing names a newer comment than is held.
- Without `--stop-after`, a thread that's under way when a run is stopped, or gives up on its story, starts again in the next run. With it, what each batch gets of a thread is saved.
- A thread has no limit on its length, so a site that serves new comments without end is followed without end. `--patience` only counts batches that get no further.
- A chapter's comments are fetched at most once in a run, and again in a later one if a newer comment is listed. Without `--stop-after`, every comment that isn't held is then added, even an older one that the site had hidden. A thread that has begun is fetched to its end, whatever the listing says meanwhile.
- With `--stop-after`, a story's edition or partial.html is written after each of its turns, and its line is printed after the last. A second turn begins by reading the contents, and asks for texts before comments. One that hasn't begun when time is up costs no request.
- A story whose first turn begins after time is up has its listing saved and gets its empty threads, like any other, if it has a copy. So it can become partial, or complete.
- A story that lacks only newer comments when time is up is `complete, 2 chapters, but may be out of date (time ran out)`.
- A failed text is no longer a reason once its chapter has been revised or deleted, nor are failed comments once it has been deleted.
- A chapter that its author deleted leaves the archive when the next complete edition is saved, unless the story is then waiting for a second turn. If time runs out before that turn, it leaves in a later run.
- A request is tried up to five times, for a minute each, if it's lost or gets a 429, 500, 502, 503 or 504. Redirects aren't followed, and a page may have up to 16 MiB.
- In telling whether a folder is an archive, a link counts as what it leads to. One in stories/ that leaves the folder counts for nothing, and one at stories/ or withdrawn/ itself gives exit code 3.
- Only one `rescue`, `report` or `index` can use an archive at a time. `withdraw` can run beside any of them.
- `index` finishes a withdrawal that was cut short, as `report` does, but even then leaves the list of partial rescues alone. It prints nothing for a withdrawn story whose copy has gone, or for one with no saved listing.
- A withdrawal takes its story's entry off the front page, whichever command learns of it, and leaves the rest of the page as it was.
- If a withdrawal is recorded but its entry is still on the front page, after a kill or a disk error, the next `withdraw` of that story takes it off. So does any `rescue`, `report` or `index` that runs to its end.
- A withdrawn story that fails for a link isn't on the list of partial rescues. `withdraw` prints its line as `rescue` does, and `index` names it on standard error. The line names every link.
- An earlier edition is only linked if its edition.html is there, since edition.json isn't a page.
- For an opening, a line ends at LF or CR, only spaces and tabs are trimmed, and a character is a code point. Nothing marks the cut, and a blank text has no opening. A line of only no-break spaces isn't blank, so it gives an opening that can't be seen.
- A blank title's link reads *Untitled*, so that there's something to click. It's sorted and printed as written.
- In the lines that `index` prints, a control character or direction mark becomes U+FFFD, as in other commands' lines.
- `index` treats a story whose files can't be read or written like a damaged one. If it can't write index.html, it prints no entries and exits with 3.
- A run that's cut short leaves no partial-rescues.txt, rather than an outdated one.
- A damaged file in held/ fails its story and is never overwritten. Delete it, and the next rescue fetches it again.
- An archive is for one site, since stories are known only by their numbers.
