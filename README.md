# Save the Serials Before Closing

A fiction site is about to close, and some of its authors have asked for their stories to be saved. `serials` copies those stories and their comments to your computer. It gets each chapter right even while authors are adding, moving and revising chapters, and it removes a story if any of its authors withdraws consent.

## The words that it uses
- The **list** is your file of the stories to save. It has one story's number on each line, and `#` begins a comment.
- The **archive** is the folder that they're saved in. Whatever it has of a story is **held**.
- A **rescue** is one run that fetches the listed stories. A story that's in the archive but not on the list is **unlisted**.
- A story's **contents page** gives its authors, their consent and its chapters. A **listing** is what that page said at one moment. Each edit raises the story's **version**, and a change to a chapter's text gives it a new **revision**.
- A **thread** is all the comments on one chapter.
- A **batch** is up to 16 pages of one story's texts or comments. The site serves chapters by position, so the program reads the contents page before and after each batch, and keeps only the pages whose chapters stayed put.
- A story is **complete** when the text and thread of every chapter in its newest listing are held. They're then put together as an **edition**. Until then, the story is **partial**.
- A **withdrawal** is any author's taking back consent, on the site or by telling you.
- The **front page** is a web page in the archive that links to each story, for readers.

## From the list to the front page
This example uses a practice site, which stops by itself after ten minutes. Run it from this folder.

**1. Build the program, start the site, and write a list.**

    stet build -o tmp/serials
    python3 test/practice_site.py 8765 &
    printf '1\n2\n3\n4\n' > tmp/stories.txt

**2. Rescue the stories.** While this runs, story 2 gains a chapter and an author of story 3 withdraws. There is no story 4.

    tmp/serials rescue tmp/archive tmp/stories.txt --site http://127.0.0.1:8765

It takes about half a minute, and prints a line as each story ends, so their order can vary:

    4: partial, nothing rescued (contents: the site answered 404)
    3: withdrawn, no copy kept
    1: complete, 2 chapters
    2: complete, 11 chapters

**3. See what's left to do.** This file lists the partial stories, which here is story 4. You can stop a rescue at any time, and run it again to carry on or to catch up with edits.

    cat tmp/archive/partial-rescues.txt

**4. Write the front page.** A rescue doesn't refresh it, so do this again whenever readers should see what's new.

    tmp/serials index tmp/archive

It prints the stories that are on the page, which you can now open at tmp/archive/index.html:

    1: The Lighthouse Ledger, by Ann, Bo (complete)
    2: The Lighthouse Ledger, by Ann, Bo (complete)

## Commands
| Command | What it does |
|-|-|
| `serials rescue ARCHIVE LIST --site URL` | It fetches the listed stories, and only reads the consent of unlisted ones. If it asked for any text or comments, it ends with a **last check** of consent. |
| `serials report ARCHIVE LIST` | It writes the editions and partial-rescues.txt from what's held, without the site. Use it after a rescue that was cut short. |
| `serials index ARCHIVE` | It brings the editions up to date and writes the front page, without the site. |
| `serials withdraw ARCHIVE STORY` | It removes a story, takes it off the front page and keeps it from being fetched again. Use it when an author tells you directly, even after the site has closed. |

Only one `rescue`, `report` or `index` can use an archive at a time. `withdraw` can run beside them, and a rescue drops the story within about a second.

| Option of `rescue` | What it sets |
|-|-|
| `--delay 500ms` | This is the least time between two requests, across all stories. If the site asks for a pause, they all wait. |
| `--parallel 4` | This is the most requests at once. |
| `--patience 20` | This is how many batches may get a story no closer to complete before the rescue gives up on it. |
| `--stop-after TIME` | This makes a **timed rescue**, which is described below. Without it, a rescue is **plain**. |

A partial story's line says which chapters lack their text, then which others lack their thread, and then any reason:

    1: partial, 3 of 5 chapters, missing 4-5, comments missing on 2-3 (time ran out)

A complete story can have a **caveat**, which reads `but may be out of date`. That means that the site couldn't be checked, that newer comments weren't fetched, or that a chapter's text is blank. Rescue it again.

| Exit code | What it means |
|-|-|
| 0 | Every story is withdrawn, or complete with no caveat. `index` and `withdraw` give 0 whenever they succeed. |
| 1 | A story is partial or has a caveat. |
| 2 | The command couldn't start, as when the folder isn't an archive or is in use. |
| 3 | A file in the archive couldn't be read, written or removed, or a withdrawal met a symbolic link. |

### When the site closes soon
Give `rescue` the time that it has, as in `--stop-after 90m` or `--stop-after 3d`. That counts from the start, so keep the computer awake.

A timed rescue fetches texts before comments. Each listed story has a **first turn** for its texts. Once all have, those that lack comments get a **second turn**, and unlisted stories come last. When time is up, no new batch begins. Those under way are finished and saved, and the consent of each story that has a copy is still read.

**Leave time for that before the site closes.** After TIME, a rescue can make 17 requests for each of `--parallel`, and two for each story that has a copy. With the defaults and 500 stories, that's 1,068 requests, or about 9 minutes. A slow site, retries and pauses add to that, so leave at least twice as long.

## What's in the archive
    index.html               the front page
    partial-rescues.txt      each partial story, what it lacks and why
    stories/ID/edition.html  the newest edition, to read
    stories/ID/edition.json  the same, to import elsewhere
    stories/ID/partial.html  what's held of a partial story, with the gaps marked
    stories/ID/held/         the listing, texts and threads that a later rescue builds on
    withdrawn/ID             an empty file that records a withdrawal

A rescued comment stays as it was first saved, even if the site later drops or rewords it. **To remove a comment,** take it out of held/comments-CHAPTER.json and any held/fragment-CHAPTER.json, and run `report`. CHAPTER is the chapter's `id` in held/contents.json. A partial story's earlier edition isn't rewritten, so edit or delete that too.

**If an author consents again,** delete the story's file in withdrawn/, and rescue it.

## What the site has to serve
| GET | JSON |
|-|-|
| `/stories/ID` | `{"title": "…", "version": 7, "authors": [{"name": "Ann", "consents": true}], "chapters": [{"id": 10, "revision": 2, "title": "…", "last_comment": 31}]}` |
| `/stories/ID/chapters/POSITION` | `{"text": "…"}`, in plain text. Positions count from 1. |
| `/stories/ID/chapters/POSITION/comments?after=0` | `{"comments": [{"id": 31, "parent": 30, "author": "Cy", "text": "…"}], "more": false}`, with rising ids above `after` |

`version` has to go up whenever a chapter is inserted, deleted, moved or revised, and a chapter has to keep its `id`. `last_comment` is the id of the chapter's newest comment. It and `parent` may be null. Another format needs changes only in src/site.stet, provided that it gives these facts.

## Limits, and what you can do
### The site is taken at its word
- **An emptied site or the wrong `--site` can replace a good edition,** with exit code 0. Use each archive for one site, and copy it before you rescue from a site that's being taken down. A withdrawal won't reach your copy, so delete that afterward.
- **A chapter's id must never be reused,** or the new chapter can get the old one's text and comments. If it has been, delete the story's held/ and rescue it again. That also drops any comments that the site no longer has.
- **A null comment author or chapter title keeps a story partial.** Ask the site's owner to fill it in, and rescue again.
- **If comments are switched off during a thread's first fetch,** what has come passes for the whole thread. Rescue again if they come back.
- **A contents page that leaves a chapter out gets the later ones filed wrongly,** and the story can still be called complete. A later rescue mends that if it reads a fuller page of the same version, so rescue more than once. If the author edits first, or a story's true page is refused as contradicting the saved one, delete its held/ and rescue it again.
- **Such a page can also cost comments.** A chapter that's left out for a whole rescue passes for deleted, and one that was filed wrongly keeps only the comments that are known to be its own. They're fetched again if the site still has them, so keep a copy of the edition if it may not.

### Fetching can fall short
- **A story that's revised every few seconds may end with `the story keeps changing`.** Rescue it with `--parallel 1`, which gets each batch done sooner.
- **A plain rescue keeps nothing of a long thread if the site closes partway,** or if you stop it then. Use `--stop-after`, which saves each batch.
- **A timed rescue doesn't look for older comments that the site had hidden.** A plain one finds them when the thread next has a new comment.

### A withdrawal can be missed
- **After a 404 or any other failure of a story's contents page, a withdrawal goes unread until the next rescue.** Rescue again if a line says `(contents: …)`. Once the site has closed, only `withdraw` can remove a story.
- **A withdrawal doesn't follow symbolic links.** It removes the rest, and the story fails with `a link is left at …` until you delete any copy that the link leads to, and then the link. It doesn't notice hard links or copies made elsewhere, so delete those yourself.
- **A front page that you've reformatted may keep a withdrawn story.** Run `index` to write it afresh.

### The archive's files need care
- **A damaged file in held/ fails its story, and deleting it can cost the edition its text or comments.** The next rescue uses whatever the site has by then, so first copy the edition out of the archive.
- **A backup in held/, such as comments-1.old.json, is read as the real file,** and may then be deleted. Keep backups outside the archive.
- **partial-rescues.txt doesn't have everything that needs attention.** It omits complete stories with blank texts or other caveats, and unlisted ones with nothing rescued. `report` rewrites it without the rescue's reasons. So keep your whole list, and save what each rescue prints.
- **The front page goes out of date.** Its link to a partial story leads nowhere once that story is complete, so run `index` after each rescue.
- **`index` replaces any index.html in the archive,** so give the archive a folder of its own.

## What's proved, and what's only tested
A rule that's **proved** has been checked by the compiler for every input. One that's **only tested** has been tried on examples and generated cases. `stet prove --list-claims` gives each proof's exact words.

Every proof relies on things that are only tested: that the archive gives back what was saved under the right names, that the HTML pages are written and show the right things, and that each printed line says what was worked out. Nothing is proved about a crash.

**Editions.** It's proved that an edition is made exactly when every chapter of the saved listing is held at its revision, with a thread. It has just those chapters, in order, with the listing's title and all its authors. A story is only called complete once that edition is saved as JSON, and the gaps in a partial story's line are exactly what it lacks. A blank text never replaces one that isn't blank, and gives a caveat if it's held. What counts as blank, and that a rescue succeeds on a healthy site, are only tested.

**Chapters that move.** It's proved that a page is either dropped or saved under the chapter that it came from, whatever edits were made. That assumes that the site raises the version at each edit, lists each chapter where it serves it, and serves no stale page. A text that's held at its revision isn't asked for again unless it's blank. These are only tested: that threads and what an earlier rescue saved aren't fetched again, and that `--patience` ends the trying.

**Contents pages that disagree.** It's proved that a listing is never saved if it's older than the saved one, or has lost, reordered or revised a chapter at the same version. When a page of the same version adds chapters, only those whose position it changes lose anything. Each loses its text, and keeps at most the comments on record from before that version. That this record stays right from run to run, and that the next run finishes this mending if it's cut short, are only tested.

**Comments.** It's proved that saving fetched comments keeps all that were held, and adds only that chapter's. A first thread only counts as whole if it reaches the newest comment in one of the listings around its last batch. `report` only calls a story complete with no caveat if each thread reaches the newest listed comment. That comments stay in order, that no page of them is skipped, and that they last over several runs are only tested.

**Consent.** It's proved that a contents page is a withdrawal exactly when it's JSON and an author has `"consents": false`. A plain rescue or a turn fetches no text or comment of a story before it has read every author's consent, or after a reading that didn't confirm it. When the site gives a withdrawal, the story's folder is removed, or else the story is reported as failed. Nothing but a withdrawal removes that folder, and each save in it follows a check that found none. How often consent is read, which stories get the last check, finding links, and a `withdraw` beside another command are only tested.

**Timed rescues.** It's proved that a first turn asks for no comments, that second turns wait for every listed story's first, and that unlisted stories wait for every listed story's last. A batch only begins after a check that found time left. Working out the deadline, which stories get a second turn, and that repeated timed rescues give a plain one's editions are only tested.

**partial-rescues.txt.** It's proved that whenever a rescue or report writes it, it has every listed or archived story that isn't complete or withdrawn, and that the exit code only comes to 0 if each is withdrawn or complete with no caveat. Reading your list, finding the archive's stories and exiting with that code are only tested.

**The front page.** It's proved that only `index` writes a new one, that it leaves out any story that it finds withdrawn, and that it only marks a story complete if its edition has just been saved. That its links open the right pages, that titles and names show as written, and that a withdrawal takes off the right entry are only tested, and not in a browser.

**Politeness and other people's files.** It's proved that every request first waits for a free slot, and that no folder is made in one that's refused as not being an archive. That there are only `--parallel` slots, the pace, and which folders are refused are only tested. As it runs, the program is kept from connecting to anything but `--site`, and from writing outside the archive.

## For programmers
`stet prove` checks the proofs, and `stet test --scripts` runs the tests. Those in src/scenes/ run the whole command against a fake site, with edits, kills, power cuts and failing disks, and have a file for each subject. test/rescue.py runs the built program on large stories.

Start reading at src/main.stet, which has the four commands. schedule.stet orders a rescue's turns, rescue.stet takes one story through each, download.stet fetches it, and archive.stet keeps it. NOTES.md has the rules that must always hold, and the finer ones that this page leaves out.
