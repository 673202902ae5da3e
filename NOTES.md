# Notes

README.md defines the words that are used here.

## What must always hold
1. A story that's called complete has exactly the chapters of one listing, in that order and at those revisions.
2. No text or comment is ever filed under another chapter, however the chapters move while they're fetched. A fuller contents page that's believed removes every text and comment that the shorter one misfiled.
3. Once any coauthor's withdrawal is known, the story isn't fetched or saved any more, and its copy is removed, along with its entry on the front page. A link in its folder is left, with its target, and the story then fails: a withdrawal never claims to have removed a copy when only a link to it went. Nothing else removes a story. A withdrawal that the site shows before a rescue's last text or comment arrives leaves no copy, provided that the site keeps answering, even when time runs out.
4. A chapter that's held isn't fetched again just because it moved, or because the run was stopped. The exception is one that a fuller contents page shifts.
5. The site never gets requests faster, or more of them at once, than the volunteer allowed.
6. Every story on the list or in the archive that isn't complete or withdrawn is in partial-rescues.txt.
7. A crash, a power cut or a site that has gone never spoils what was rescued before.
8. A rescued comment is never lost while its chapter stays, unless the chapter is left out for a whole rescue, which passes for deleted, or a fuller contents page shifts it. A shifted chapter's comment stays if it was held before that version, and the last listing saved at an earlier version had every chapter that the fuller page adds.
9. A blank text never replaces a held one that isn't blank.
10. With `--stop-after`, no comments are asked for until every listed story's first turn has ended, and no unlisted story until every listed story's last turn has.
11. On a healthy site that doesn't change, timed rescues that are repeated until done fetch no text or comment twice, and give the same editions as one plain rescue. A blank text is the exception, since each rescue asks for it again.
12. Every link on a newly written front page opens a page of that entry's own story.
13. Titles, names and openings show on the front page as written, and never act as markup.
14. A folder that's refused is left exactly as it was.

## Other rules
### Lists and folders
- A line of the list ends at LF, CRLF or CR.
- A folder is an archive if it has both stories/ and withdrawn/, or a numbered folder in stories/ with held/ or edition.json. `rescue` also begins one where stories/ is missing or empty. A link counts as what it leads to, but one in stories/ that leaves the folder counts for nothing, and one at stories/ or withdrawn/ itself gives exit code 3.
- A run that's cut short leaves no partial-rescues.txt, rather than an outdated one.
- A damaged file in held/ is never overwritten.

### Requests and contents pages
- A request is tried up to five times, for a minute each, if it's lost or gets a 429, 500, 502, 503 or 504. A Retry-After on a 429 or 503 pauses all stories. An answer that's retried isn't read, redirects aren't followed, and a page may have up to 16 MiB.
- A contents page ends its story's fetching for the run, and removes nothing, if it doesn't give every author's consent, lists no chapters, lists one twice, is older than one read before, or has lost, reordered or revised a chapter at the same version.
- A page of the same version that only adds chapters is believed, and each is judged by all the chapters that it adds, even at the end. A chapter that it shifts loses its text, and every comment that rule 8 doesn't keep. It keeps none if held/baseline.json is missing, and has a whole thread only if it had one before that version.
- A deleted chapter leaves the archive with the next edition, even one that `report` or `index` writes, unless the story is then waiting for a second turn.

### Withdrawals
- One author's `"consents": false` is a withdrawal whatever the page's status, and whatever else is wrong with its JSON. A deleted story isn't one, since a closing site may answer 404 for everything. Nor does the site alone undo one, since a coauthor who withdraws and then leaves the story would look the same.
- A withdrawal on the site is noticed after the current batch, or else in the last check. That check reads each story that has a copy and whose last reading gave a consenting listing, even if it's unlisted or damaged, or that listing was refused. A withdrawal there prints a second line, which is the one that counts. Any other answer changes nothing, even a fuller page.
- A withdrawal that was recorded and then cut short is finished by the next `withdraw` of that story, or by any `rescue`, `report` or `index` that runs to its end. It changes nothing on the front page but its own entry.
- A link's target stays even if it's in the story's own folder, which goes by how the link is spelled. The story's line names every link, and `index` gives it on standard error. The story isn't in partial-rescues.txt.

### Comments
- A thread is fetched at most once in a run, and again in a later one if a newer comment is listed. One that has begun is fetched to its end, whatever the listing says meanwhile and however long it is.
- A thread is unfinished if one of its pages fails, or if it ends before the newest comment that was listed or held, unless the next listing shows that those comments were deleted. What came of it is still added to the held comments. If it has never come whole, it's shown in partial.html and keeps its story partial, even once the site lists no comments.
- A thread that has come whole gives a caveat only while the story's listing names a newer comment than it has, even if a volunteer removed that comment. `report`, and a rescue of an unlisted story, always give it then.

### Blank texts
- A text is blank if it has only spaces, tabs, LF and CR. It's saved, and asked for once more in each later rescue, where a failure adds no reason. The story's line names the first such chapter, after any other reason, even if the story is partial.
- A blank revision that rule 9 refuses leaves its chapter `missing`, and is asked for once in each rescue. It's a reason like a failed request, so `report` doesn't give it.

### A story's line
- A story that becomes partial keeps its earlier edition. With no saved listing, it's "an earlier edition is kept" if edition.json or edition.html is there, and otherwise "nothing rescued", even if held/ has pieces.
- A line gives only the first failed request, at the position that its chapter had then. A text's failure is dropped once its chapter is revised or deleted, and a thread's once it's deleted.
- `(time ran out)` is only given if there's no other reason, and something lacks besides a blank text that's held.
- In any printed line, a control character or direction mark becomes U+FFFD.

### Timed rescues
- First turns go in the list's order. A story's pages are written after each turn, and its line is printed after the last.
- A second turn reads the contents, and asks for new or revised texts before comments, but not for a blank or failed one again. `--patience` counts across both turns, and a story that it or a contents page stopped gets no second.
- A chapter with no comment listed and none held gets an empty thread without a request. Any other thread carries on after its newest held comment.
- Once time is up, a second turn or a story with no copy costs no request. Any other story has its listing saved and gets its empty threads, so it can become partial, or complete.

### The front page
- Each story with a saved listing has an entry, with its title, its authors, its opening words and `complete` or `partial`, without caveats. The title links to the edition or the partial page, and a partial story has a second link to any earlier edition.html.
- Entries are sorted by title, in code point order with A to Z taken as lower case, and then by number. A blank title's link reads *Untitled*, but it's sorted and printed as written.
- The opening is the first line that isn't blank in the first listed chapter, if that's held at its revision. A line ends at LF or CR, is trimmed of spaces and tabs, and is cut to 200 code points with no mark. So a line of no-break spaces gives an opening that can't be seen.
- `index` leaves out a story whose files are damaged or can't be read or written, names it on standard error, and exits with 3. If it can't write index.html, it prints no entries. It never touches partial-rescues.txt.
