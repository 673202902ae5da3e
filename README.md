# Save the Serials Before Closing

`serials` copies consenting authors' stories from a closing fiction site. It gets a coherent edition of each, with its comment threads, even while chapters are being inserted and revised.

Chapters are fetched by position, so an edit can silently shift them. The command reads a story's contents page before and after each small batch, and keeps only the pages whose chapters stayed put. It files those by chapter, so nothing that it holds is fetched again because it moved.

## Trying it
This uses a practice site, where a chapter is inserted in story 2 during the run and a coauthor of story 3 withdraws.

    stet build -o tmp/serials
    python3 test/practice_site.py 8765 &
    printf '1\n2\n3\n4\n' > tmp/stories.txt
    tmp/serials rescue tmp/archive tmp/stories.txt --site http://127.0.0.1:8765

In half a minute it prints these lines, in the order that the stories finish:

    4: partial, nothing rescued (contents: the site answered 404)
    1: complete, 2 chapters
    3: withdrawn, no copy kept
    2: complete, 11 chapters

## Commands
| Command | What it does |
|-|-|
| `serials rescue ARCHIVE LIST --site URL` | Fetches the listed stories. Stop it at any time, and run it again to resume or to catch up with edits. |
| `serials report ARCHIVE LIST` | Writes the editions and the list of partial rescues from what's held, without the site. Use it if the last rescue was cut short. |
| `serials index ARCHIVE` | Brings each story's pages up to date, without the site, and writes a front page for readers. See "The front page", below. |
| `serials withdraw ARCHIVE STORY` | Removes a story and keeps it from being fetched again, for an author who tells a volunteer. A rescue that's under way drops the story within about a second. |

LIST has a story's number on each line, and `#` begins a comment. A line ends at LF, CRLF or CR. `rescue` has four more options:
- `--delay 500ms` is the least time from one request to the next, across all stories. A 429 or 503 with a Retry-After pauses them all.
- `--parallel 4` is the most requests at once.
- `--patience 20` is how many batches may get a story no closer to complete before it's left as partial.
- `--stop-after 36h` fetches texts first, and stops in time. See "Racing the closing", below.

A rescue that asked for any text or comments ends by reading once more the contents of each story that has a copy and whose last reading succeeded. A withdrawal there removes the copy and prints a second line for the story, `1: withdrawn, no copy kept`, which is the one that the exit code and the list of partial rescues go by. Any other answer changes nothing.

A partial story's line counts the chapters whose text is held at the listed revision, and puts the others under `missing`. Then it names those counted whose thread has never come whole, and ends with any reasons:

    1: partial, 3 of 5 chapters, missing 4-5, comments missing on 2-3

A text that's empty, or only spaces, tabs and line breaks (LF or CR), is saved, but is asked for again once in each later rescue. While it's blank, `rescue` and `report` give the caveat `(chapter 2: the text is blank)`, for the first such chapter. But it never replaces an earlier revision's text that isn't blank. That text and any earlier edition are kept, the chapter is `missing`, the rescue gives the same words as its reason, and each later rescue asks once more.

The exit code of `rescue` and `report` is 0 if every story is complete or withdrawn, 1 if any is partial or has a caveat, 2 if the command couldn't start, and 3 if a file in the archive couldn't be read, written or removed.

## Racing the closing
Give `rescue` the option `--stop-after TIME` if you know when the site closes. TIME counts from the start, as in `0s`, `90m` or `3d`. It isn't a time of day, so keep the computer awake.

- **Texts come first.** Each listed story has a turn at its texts alone, in the list's order. Once all have, those that lack comments get a second turn, which also fetches chapters that were added or revised meanwhile. A story prints its line after its last turn. `--patience` counts across both, and a blank or failed text isn't asked for twice. A story that its contents page or patience stopped gets no second turn.
- **Unlisted stories come last.** A story that's in the archive but off the list isn't asked for until every listed story's last turn has ended. Its consent is then read, even if time is up.
- **Comments cost less.** A chapter with no comment listed and none held gets an empty thread without a request. Any other thread carries on after its newest held comment, so older ones that the site had hidden aren't sought.
- **When time is up,** no new batch begins. Those under way finish and are saved, even part of a thread. A story that still lacks anything gets the reason `(time ran out)`, unless it has another. If it lacks only newer comments, it's `complete`, `but may be out of date`. Run it again to carry on.
- **Consent is still read.** A story whose turn hasn't begun is read and reported as usual if it has a copy. If it has none, it costs no request: `2: partial, nothing rescued (time ran out)`. The last check of consent and the list of partial rescues follow.

**Leave time for that before the site closes.** After TIME, a rescue can still make 17 requests for each of `--parallel`, and two for each story that has a copy. Each takes `--delay`, or the site's time to answer divided by `--parallel` if that's longer. With the defaults and 500 stories, that's 1,068 requests, or about 9 minutes. Retries and pauses that the site asks for come on top, so leave at least twice that. A withdrawal that's still unread when the site closes isn't noticed.

## The front page
`serials index ARCHIVE` writes index.html, with an entry for each story that has a saved listing. It leaves the list of partial rescues alone. An entry has:
- the title, which links to the edition, or else to the partial page. A partial story has a second link to any earlier edition.
- the authors, and `complete` or `partial`, without caveats.
- the opening, which is the first line that isn't blank in the first listed chapter, trimmed and cut to 200 characters. There's none unless that text is held at the listed revision.

Entries are sorted by title, in code point order with A to Z taken as lower case, and then by number. They're printed in that order too:

    7: Autumn, by Ann, Bo (complete)
    2: Winter, by Cy (partial)

**Rescues and reports don't refresh the page.** Run `index` again when readers should see what's new. Until then, the link to a partial story that has since become complete leads nowhere, as its partial.html is gone. **A withdrawal does take its story's entry off at once,** and changes nothing else on the page.

The exit code is 0, even with partial stories or none. It's 2 if ARCHIVE isn't an archive, or a rescue, report or index is using it. A story with a damaged file is left out and named on standard error, the others are still listed, and the exit code is 3.

## The archive
    index.html               the front page, once `index` has been run
    partial-rescues.txt      each unfinished story, what it lacks and why
    stories/ID/edition.html  the newest complete edition, to read
    stories/ID/edition.json  the same, to import elsewhere
    stories/ID/partial.html  only while the story is partial: what's held, with the gaps marked
    stories/ID/held/         the pieces that a later run builds on
    withdrawn/ID             an empty file that records a withdrawal

**A folder is an archive** if it has both stories/ and withdrawn/, or a numbered folder in stories/ with held/ or edition.json. For any other, `report`, `index` and `withdraw` say `site isn't an archive`, exit with 2 and change nothing. So does `rescue`, unless stories/ is missing or empty, when it begins an archive there. Only those names are looked at, so give an archive a folder of its own: once `rescue` has used one, `index` replaces any index.html in it.

A rescued comment stays, as it was first saved, for as long as its chapter does, whatever the site later drops or rewords. The next section has the limits for a contents page that leaves chapters out. **To remove a comment that its writer deleted,** take its entry out of the `comments` list in held/comments-CHAPTER.json and in held/fragment-CHAPTER.json, whichever are there, and run `report`. CHAPTER is the chapter's `id` in edition.json or held/contents.json. If it was the newest comment, the story has a caveat until a rescue reads a listing without it. A partial story's earlier edition isn't rewritten, so edit or delete that too.

**A withdrawal doesn't follow symbolic links.** If a story's folder is or contains one, the withdrawal is still recorded, and its entry still leaves the front page. The link and its target stay, even a target in the story's own folder, and the rest is removed. The story is reported as failed, with exit code 3:

    1: failed, a link is left at out/stories/1: delete any copy that it leads to, and then the link

So it is in each later `rescue`, `report`, `index` or `withdraw` of it, until the link is gone, even if it leads nowhere. Nothing checks that you deleted the copy too, and a hard link or a copy made elsewhere isn't noticed. A target counts as in the story's folder if the link spells a path through stories/ID/.

## What the site has to serve
| GET | JSON |
|-|-|
| `/stories/ID` | `{"title": "…", "version": 7, "authors": [{"name": "Ann", "consents": true}], "chapters": [{"id": 10, "revision": 2, "title": "…", "last_comment": 31}]}` |
| `/stories/ID/chapters/POSITION` | `{"text": "…"}`, in plain text. Positions count from 1. |
| `/stories/ID/chapters/POSITION/comments?after=0` | `{"comments": [{"id": 31, "parent": 30, "author": "Cy", "text": "…"}], "more": false}`, with rising ids above `after` |

`version` has to go up whenever a chapter is inserted, deleted, moved or revised. A chapter keeps its `id`, and gets a new `revision` when its text changes. `last_comment` is the id of the chapter's newest comment. It and `parent` may be null. Another site's format would need changes only in src/site.stet, provided that it has these facts.

A contents page that leaves a chapter out gets the later ones filed wrongly. So a page of the same version that only adds chapters, anywhere, is believed. **Each chapter that it shifts keeps the comments that it held before this version,** if the last listing saved at an earlier version had every chapter that the fuller page adds. Whatever else it holds may be another's, so that goes, with its text, and is fetched again. All of this holds in timed rescues, and across kills and runs. The earlier edition stays until a new one is complete. The limits are these:
- A shifted chapter keeps nothing if the fuller page adds a chapter that the earlier listing lacked, since that listing may have been short too. Nor does it if the story was first saved at this version, or held/baseline.json, which records what was held before, is missing. Earlier releases didn't write one.
- A chapter that's left out for a whole rescue passes for deleted, even if that rescue was cut short. Its text and comments go with the next complete edition, which `report` and `index` can write too.
- No other contradiction is mended. A page that loses, reorders or revises a chapter at the same version is refused, even if it's the true one. And if the author edits the story before a download has read the fuller page, the mistake can't be seen. In either case, delete the story's held/ and rescue it again, which also drops any comments that the site no longer has.

## How sure it is
### Proved, and where each proof stops
A *listing* is what one contents page says. A *download* is one story's turn at fetching, and a *thread* is one chapter's comments.

Every rule below leans on four things that are only tested: that the archive gives back what was saved, that each file has the right name, that the HTML pages are written and what they show, and that each printed line says what was worked out.

**Complete editions**
- An edition is put together if and only if every chapter of a listing is held at its listed revision, with its comments. It has exactly those chapters, in that order, each with the text and comments that were filed under it. It has that listing's title, and credits all of its authors.
- A download tries to save each new listing that it reads, provided that it could read and write the archive. The exceptions are one that's older than the saved listing, and one that has lost, reordered or revised a chapter at the same version. Those are never saved.
- An edition is made from what the archive holds once the download has ended. A story is only called complete once that edition has been written as JSON.
- A listed chapter is counted as `missing` exactly when its text isn't held at the listed revision, and under `comments missing` exactly when it is but has no whole thread.
- A download never saves a blank text over a held one that isn't blank. The reason that it gives, and asking again in a later rescue, are only tested.
- A story's caveat names the first listed chapter whose held text is blank, whenever there is one. What counts as blank is only tested.
- A failed text or thread is only given as a reason while the last listing still has it, at that revision, and it isn't held as listed.
- A download that reports no trouble holds the text and a thread of every chapter in its last listing. That a download succeeds when the site is healthy is only tested.

**No misfiled pages**
- A page that's served between two listings is either dropped or labeled with the chapter that it really came from, whatever edits were made. This assumes that the site raises `version` at each edit, lists each chapter at the position where it serves it, and serves no stale page.
- A fetched page is only saved with that label, which comes from its position and the listings read just before and after it. Saving it touches no other chapter. A long thread is fetched in several batches, and only those of one chapter are joined. That none of its pages is skipped is only tested.
- When a fuller page of the same version is believed, only the chapters that it shifts lose anything. Each loses its text. It keeps exactly the held comments whose ids the baseline has for it, if that's this version's baseline and it lists every added chapter, and otherwise none.
- The *baseline* has the earlier listing's chapters and the ids of just the comments then held, and is saved before a later version's listing replaces that one. These are only tested: that a later fuller page is judged by it, that a comment which has gone leaves it before another with that id can be misfiled, and that a kept fragment stays a fragment.
- A correction is recorded before any file is removed, and the new listing is saved only after they all are, and what's kept has been saved again. That the next run finishes a correction that was cut short is only tested.
- A text that's held at the listed revision is never asked for, wherever it has moved, unless it's blank. That a blank one is asked for once in each rescue, and that threads and what an earlier run saved aren't fetched again either, is only tested.

**Consent**
- A contents page counts as a withdrawal exactly when it's JSON and one of its authors has `"consents": false`, whatever else it holds. It gives a listing only if it has authors, and each says `true`. A withdrawal counts in the final answer, after any retries, whatever its status. A listing needs status 200.
- A download starts only after a check that found no recorded withdrawal. It fetches no chapter or comment before it has read a consenting page, or after a reading that didn't confirm consent. That consent is read again every 16 pages, and that a `withdraw` command stops a download that's under way, is only tested.
- If the site gives a withdrawal, the story's folder is removed and the withdrawal is recorded, or else the story is reported as failed.
- A withdrawal only succeeds once the story's whole folder has been removed. The folder is only removed if it isn't a link and none was found in it, and no link that was found is removed by itself. These are only tested: that links are found and named, that their targets and the folders above them stay, and that the rest goes.
- The reading at the end of a rescue either leaves a story's outcome as it was, or makes it withdrawn or failed. When it's made, and for which stories, is only tested.
- A story's folder is only removed if the site gave a withdrawal for that story, one was found in withdrawn/, or the volunteer named it to `withdraw`.
- Single files are only removed in four places: after a new edition, in a correction, in clearing the list of partial rescues, and in clearing up after a killed save. The clean-up of held/ after an edition spares that edition's texts and threads. Otherwise, that the right files go is only tested.
- Each save of a story's file comes after a check that found no withdrawal. That the lock keeps a withdrawal from slipping in between is only tested.

**Comments**
- Whenever a download saves a chapter's comments, it keeps all that were held, unchanged, and adds only ones that were fetched for that chapter. That they stay in order, and last over several runs, is only tested. A fuller contents page is covered above. That a chapter which is left out for only a first turn keeps its comments is only tested.
- A chapter's first whole thread is only saved if it reaches the newest comment in one of the two listings around its last batch. So if the site switches comments off just then, what has come so far passes for the whole thread.
- An empty thread is only saved without a request in a timed rescue, for a chapter with no comment listed and none held.
- What's saved of a thread that breaks off, or has more to come, never makes a story complete. That its new comments are all kept, and that the run says what went wrong, is only tested.
- `report`, or a rescue of a story that's off the list, only calls a story complete with no caveat if each held thread reaches the newest comment in the saved listing.

**Other people's folders**
- No folder is made in one that's refused as not being an archive. Which folders are refused, and that nothing else in them changes, is only tested.

**The list of partial rescues**
- Of the stories on the volunteers' list or in the archive, all that aren't complete or withdrawn go on this list. The exit code is only 0 if each story is withdrawn, or complete with no caveat. Reading the volunteers' list, finding the archive's stories and exiting with that code are only tested.

**The front page**
- An entry is only made as `complete` if its story's edition has just been written as JSON. **That every link opens a page of its own story is only tested.**
- An opening has 1 to 200 characters, and there's none unless the first listed chapter's text is held at the listed revision. That it's the right line of that text is only tested.
- An entry is left off a new page if a check just before the page is written finds its story withdrawn.
- A withdrawal only succeeds once it has tried, with no error, to take its story off the page. That this removes the entry and no other, and that an `index` running beside it can't put it back, is only tested. On a page that has been reformatted, the entry may stay.
- Only `index` writes a new front page. It uses no network, and calls nothing that writes or removes the list of partial rescues.
- These are only tested: that each story with a listing gets an entry, that its status and opening reach the page as they were worked out, the order, the exit code, and that titles, names and openings show as written. The tests read the page with an HTML parser, and not a browser.

**Timed rescues**
- A first turn asks for no comments, and no second turn begins until every listed story's first has ended. No unlisted story's turn begins until every listed story's last has ended. That `--stop-after` chooses that order and gives each story a first turn, and which stories get a second, are only tested.
- A batch only begins if a check just before it found time left. Working out the deadline, and comparing it with the clock, are only tested.
- The claims above about editions, misfiled pages, consent and comments hold in each turn. These are only tested, on generated sites and deadlines: that a withdrawal before the last text or comment leaves no copy when time runs out, and that repeated timed rescues fetch no page twice and give a plain rescue's editions.

**Politeness**
- Every request is sent from one function, while it holds a permit. The number of permits and the pace are only tested.

### Only tested
Besides what's named above, these are tested by running the whole command against a fake site: generated edits during a download, `--patience`, a deleted chapter's files leaving, retries, resuming, commands that overlap, and kills, power cuts and failing disks and networks. Nothing is proved about a crash, or about the pages' HTML. A script runs the built program on a serial of 500 chapters, one of which has 20,000 comments, repeats timed rescues of that and 100 other stories, indexes 500, and withdraws one through a real link.

### Checked at run time
The program can connect only to `--site`, and write only inside ARCHIVE. A listing from the site or the disk has at least one chapter, and none twice.
