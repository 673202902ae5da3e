# Save the Serials Before Closing

`serials` copies consenting authors' stories from a closing fiction site. It gets a coherent edition of each, with its comment threads, even while chapters are being inserted and revised.

Chapters are fetched by position, so an edit can silently shift them. The command reads a story's contents page before and after each small batch, and keeps only the pages whose chapters stayed put. It files those by chapter, so nothing that it holds is fetched again because it moved.

## Trying it
This uses a practice site, where a chapter is inserted in story 2 during the run and a coauthor of story 3 withdraws.

    stet build -o tmp/serials
    python3 test/practice_site.py 8765 &
    printf '1\n2\n3\n4\n' > tmp/stories.txt
    tmp/serials rescue tmp/archive tmp/stories.txt --site http://127.0.0.1:8765

In half a minute it prints these lines, in the order that the stories finish:

    4: partial, nothing rescued (contents: the site answered 404)
    1: complete, 2 chapters
    3: withdrawn, no copy kept
    2: complete, 11 chapters

## Commands
| Command | What it does |
|-|-|
| `serials rescue ARCHIVE LIST --site URL` | Fetches the listed stories. Stop it at any time, and run it again to resume or to catch up with edits. |
| `serials report ARCHIVE LIST` | Writes the editions and the list of partial rescues from what's held, without the site. Use it if the last rescue was cut short. |
| `serials withdraw ARCHIVE STORY` | Removes a story and keeps it from being fetched again, for an author who tells a volunteer. A rescue that's under way drops the story within about a second. |

LIST has a story's number on each line, and `#` begins a comment. `rescue` has three more options:
- `--delay 500ms` is the least time from one request to the next, across all stories. A Retry-After from the site pauses them all.
- `--parallel 4` is the most requests at once.
- `--patience 20` is how many batches may get a story no closer to complete before it's left as partial.

The exit code is 0 if every story is complete or withdrawn, 1 if any is partial or couldn't be checked, 2 if the command couldn't start, and 3 if a file in the archive couldn't be read, written or removed.

## The archive
    partial-rescues.txt      each unfinished story, what it lacks and why
    stories/ID/edition.html  the newest complete edition, to read
    stories/ID/edition.json  the same, to import elsewhere
    stories/ID/partial.html  only while the story is partial: what's held, with the gaps marked
    stories/ID/held/         the pieces that a later run builds on
    withdrawn/ID             an empty file that records a withdrawal

## What the site has to serve
| GET | JSON |
|-|-|
| `/stories/ID` | `{"title": "…", "version": 7, "authors": [{"name": "Ann", "consents": true}], "chapters": [{"id": 10, "revision": 2, "title": "…", "last_comment": 31}]}` |
| `/stories/ID/chapters/POSITION` | `{"text": "…"}`, in plain text. Positions count from 1. |
| `/stories/ID/chapters/POSITION/comments?after=0` | `{"comments": [{"id": 31, "parent": 30, "author": "Cy", "text": "…"}], "more": false}`, with rising ids above `after` |

`version` has to go up whenever a chapter is inserted, deleted, moved or revised. A chapter keeps its `id`, and gets a new `revision` when its text changes. `last_comment` and `parent` may be null. Another site's format would need changes only in src/site.stet, provided that it has these facts.

## How sure it is
**Proved**
- An edition is put together if and only if every chapter of a listing is held at its listed revision, with its comments. It has exactly those chapters, in that order, each with the text and comments that were filed under it.
- A page that's served between two listings is either dropped or labeled with the chapter that it really came from, whatever edits were made, provided that the site raises `version` at each one. Filing it touches no other chapter. That the command reads the listings around each page, and passes on the right position, is only tested.
- A text that's held at the listed revision is never among the pages that a listing is found to need, wherever it has moved. That all the missing ones are found is only tested.
- A contents page's authors count as consenting only if each of them says so, and as withdrawn if any one refuses. A story's download fetches no chapter or comment before it has read a consenting page, or after a reading that didn't confirm consent.
- Each save of a story's file comes after a check that found no withdrawal. That the lock keeps a withdrawal from slipping in between is only tested.

**Only tested**, by running the whole command against a fake site: generated edits during a download, removal at a withdrawal, the pace and the number of requests at once, retries, resuming, the list of partial rescues, and kills, power cuts and failing disks and networks. The HTML and JSON files are only tested too. A script runs the built program on a serial of 500 chapters, one of which has 20,000 comments.

**Checked at run time:** the program can connect only to `--site`, and write only inside ARCHIVE.
