# Reviews

## 2027-01-09, of cf049d6
Three bugs, each seen in the built program against a scripted site.

### Bugs, worst first
**1. One short contents page costs a chapter its own rescued comments, with no warning.**
- Input: a story has chapters A, B and C at version 1, and C has comments 1 to 5. Rescue it. The author then revises A, making version 2, and the site drops C's comments 1 to 3. Rescue it again, with the first contents page listing only A and C, and the later ones all three, all at version 2.
- Right answer: C keeps comments 1 to 5. They were fetched under a true listing, and nothing of C's was fetched under the short one. NOTES.md's rule 8 only lets a comment go if it "was another's", and README.md says that one stays "whatever the site later drops". The ticket that made the exception gives the same reason: "which were another's".
- What it did: `1: complete, 3 chapters`, exit code 0, and C has only comments 4 and 5. The others are in no file of the archive. It's the same with `--stop-after`.
- They're lost too if the short page lasts a whole rescue, and then even if it leaves out only C, which shifts nothing. Where it leaves out B, C's own text also goes from held/: with the fuller page read by `--stop-after 0s`, the story is `partial, 1 of 3 chapters, missing 2-3`.

**2. Any folder with `stories` in it is taken for an archive, and its files are overwritten or removed.**
- Input: a web site's folder, site/, with its own index.html and stories/7/draft.txt, that no rescue has touched. Run `serials index site`, and `serials withdraw site 7`.
- Right answer: `site isn't an archive`, exit code 2, and no change. The ticket and README.md give 2 "if ARCHIVE isn't an archive".
- What it did: `index` printed nothing, exited with 0 and replaced index.html with an empty front page. `withdraw` deleted stories/7/draft.txt.
- It can also lose a withdrawal. After `serials rescue stories LIST …`, the slip `serials withdraw . 7` prints `7: withdrawn, there was no copy` and exits with 0, while the real archive keeps the copy and has no record.

**3. A withdrawal says that the copy is gone when only a link to it is.**
- Input: rescue story 1. In the archive, run `mkdir big; mv stories/1 big/1; ln -s ../big/1 stories/1`, as a volunteer who's short of room might. Then run `serials withdraw ARCHIVE 1`, or have a coauthor withdraw on the site and rescue again.
- Right answer: the copy is removed, as SPEC.md says, or else the command says that it couldn't be and exits with 3. `rescue` and `index` already do that for this story while its authors consent.
- What it did: `1: withdrawn, its copy is removed`, or `1: withdrawn, no copy kept`, and exit code 0. Both editions and held/ are still in big/1. A link that leaves the archive does the same.

### For the owner to decide
Each of these was tried, and could hurt a user. Most are as README.md or NOTES.md says.
1. **A short contents page can still publish one chapter's text as another's,** as `complete` with exit code 0. It stays so if the author edits before a fuller page is read. It also happens when the rescue's last check of consent does read the fuller page, and ignores it, so a final rescue can end with no warning.
2. **A site that's being emptied can replace a good edition.** A higher version with just one chapter, "Moved", removes all the rescued chapters and comments. A new revision served once as `Site closing` replaces the real text, and isn't asked for again. Both exit with 0.
3. **Comments that are switched off during a chapter's first fetch pass as deleted.** With 120 listed, 50 served and then none listed, the story is `complete` with 50, and exit code 0.
4. **A withdrawal can go unread until the next rescue, if there is one.** After a single 404 for a story's contents, the last check skips it, though the site is answering and shows the withdrawal. One in a 503 is missed if the retry gets a 404. Both keep the copy, with a caveat and exit code 1.
5. **A reformatted front page keeps a withdrawn story's entry.** With its `'` changed to `"`, as an HTML editor might, `withdraw` and `report` succeed and leave the entry there.
6. **The front page can link to nothing.** A link to partial.html dies when a rescue completes the story. And a partial story whose earlier edition.html has been cut to 0 bytes is listed with a link to it, and exit code 0, not as damaged.
7. **One odd comment costs the rest of its thread.** With `"author": null` on the 11th of 120, none is saved. The story is reported as partial, with the reason.
8. **A backup in held/ is read as the real file.** After copying comments-1.json to comments-1.old.json and removing a comment as README.md says, `report` still publishes that comment, and deletes the backup. A second `report` takes it out.
9. **An opening can be invisible,** if the first line is a no-break space. NOTES.md already asks about this.

### Tried, and sound
- 300 random sites with insertions, deletions, moves, revisions, changing comments and 404s, each through six plain or timed rescues, some killed, with `index` in between. Every edition matched a real listing, no comment was lost or misfiled, and every new link opened.
- Withdrawals in a 301, 401, 403 and 451, and in pages with a byte-order mark, bad UTF-8, lone surrogates, huge numbers or 5,000 levels of nesting. Dozens of `withdraw` commands beside an `index`, and beside a rescue.
- The pace with dropped connections, Retry-After as 100 s and as a date, `--delay 25s`, a 90 s outage, 40% of answers failing, gzip, a `--site` with a path, and the edges of each option.
- Markup and control characters in titles and openings, ties in the order, the cut at 200 characters, 63-bit ids, a held file cut short, an archive reached through a link, and the program's output as its list.
- Size, with `--delay 1ms`: 3,000 chapters took 13 s, a chain of 99,000 replies 7 s, 1,000 stories 11 s, and three texts of about 15 MiB 1 s.

There was no browser, so the pages were only read as HTML.

## 2027-01-09, a second review, of 05df942
Three more bugs, each seen in the built program against a scripted site. The code hasn't changed since the review above, so its bugs and gaps stand, and aren't repeated.

### Bugs, worst first
**1. A timed rescue spends its time on stories that aren't on the list, and never fetches a listed story's comments.**
- Input: an archive has 500 complete stories. Just before the closing, a volunteer lists only story 501, which has two chapters of three comments each. Run `rescue` with `--stop-after 4m` and the other options at their defaults, on a healthy site.
- Right answer: `501: complete, 2 chapters`, as a plain rescue of that list prints after 6 s. README.md says "Each listed story has a turn at its texts alone… Once all have, those that lack comments get a second turn", and the only listed story's turn ended after 5 s. README.md also leaves time after TIME for reading the other stories' consent.
- What it did: it read the contents of the 500 unlisted stories until time was up, and asked for no comments. It printed `501: partial, 2 of 2 chapters, comments missing on 1-2 (time ran out)`, with exit code 1. With the texts already held it does the same, so "run it again to carry on" gets no further, and the comments go with the site.

**2. With the default options, a story that's being revised is barely rescued while others are being fetched.**
- Input: list 99 stories of 20 chapters each, with no comments. The author of story 1 revises one chapter every 15 s, going round them in turn. Nothing moves, and the site answers at once. Run `rescue` with no options but `--site`.
- Right answer: a complete edition. SPEC.md asks for one "even while chapters are being inserted and revised", from a command that downloads in parallel. There's time for over 25 requests between edits, and with `--parallel 1` the same site gives `1: complete, 20 chapters` in 25 s.
- What it did: after almost 12 minutes, `1: partial, 1 of 20 chapters, missing 2-20 (the story keeps changing)`. In a run scaled to `--delay 20ms`, beside three long stories, an author who only ever revised the last chapter got `0 of 10 chapters`, though the other nine never changed.

**3. A list whose lines end in CR alone loses its stories, with no warning, if it has a comment.**
- Input: a LIST of `1 # Ann\r2 # Bo\r3\r`, with the line ends of old Mac text.
- Right answer: all three stories are rescued, or the list is refused with exit code 2, as `1\r2\r` is. By NOTES.md's rule 6, a story that isn't complete is on the list of partial rescues.
- What it did: `1: complete, 1 chapter`, exit code 0 and an empty partial-rescues.txt. Stories 2 and 3 were never asked for. With `# list\r1\r2\r3\r` it fetched nothing, printed nothing and exited with 0.

### For the owner to decide
Each of these was tried, and could hurt a user.
1. **Deleting a damaged file, as NOTES.md advises, can cost the good edition.** With comments-1.json deleted and the site's comments switched off, the next rescue rewrites both editions without their five comments, and exits with 0. With text-1.json deleted and the site serving a blank, the blank replaces the edition's text, with a caveat. With contents.json deleted, `index` leaves the story off the front page without a word, though its edition is whole.
2. **The wrong `--site` spoils an archive, with exit code 0.** NOTES.md says that an archive is for one site, but nothing checks it. A second site with the same numbers replaced one story, credited another's text to a stranger, and withdrew a third.
3. **A chapter id that's used again gets the deleted chapter's text and comments.** Between two rescues, chapter 2 was deleted and a new one was given id 2 and revision 1. The edition has the old text under the new title, as `complete` with exit code 0. README.md doesn't say that a site must never reuse an id.
4. **A plain rescue keeps nothing of a long thread if the site closes partway.** It was served over 18,000 of a chapter's 20,000 comments and saved none, where `--stop-after` saved 18,400. NOTES.md says that such a thread starts again in the next run, but there may be none.
5. **partial-rescues.txt can be empty while stories still need rescuing.** A story whose every chapter is blank isn't on it, and is `complete` on the front page. A story with nothing rescued drops off it after a rescue of a shorter list.

### Tried, and sound
- 40 random healthy sites with `--patience 0`, short pages of comments and 150 ms timed rescues repeated until done. No page was fetched twice, and each archive matched a plain rescue's byte for byte.
- SIGINT, SIGTERM and SIGHUP, the pace after a suspended process resumes, a Retry-After of 0 or of days, and a `withdraw` during such a pause.
- HTTPS with a trusted and an untrusted certificate, a body cut short, and withdrawals in a gzipped 410, a chunked one after a 103, an HTTP/1.0 answer and a final 429.
- Odd names for ARCHIVE, links at stories/, withdrawn/, index.html and partial-rescues.txt, the archive moved or held/ removed mid-run, and an edition too large to write. A link at held/ behaves like the first review's bug 3.
- Markup, JSON, control characters and leading spaces in texts and comments, read back from both editions.
- Size, with `--delay 1ms`: 5,000 stories took 33 s, and 14 s when half then withdrew. `--parallel 200` worked with 256 file descriptors. Sixteen threads of 5,000 comments took 9 s, or 19 s and 4 GB of writes with `--stop-after`.

The pages were only read as HTML, and file permissions and a really full disk weren't tried.
