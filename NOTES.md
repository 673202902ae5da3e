# Notes

## Open questions
- **What does the site serve?** The spec names no site, so the command reads three kinds of JSON page, which README.md describes. A chapter's page doesn't say which chapter it is, since the spec says that shifts are silent. So the contents page has to have a version that goes up at every edit. Without one, a chapter that's inserted and deleted again between two readings would leave no trace.
- **How does an author withdraw?** In either of two ways: on the site, whose contents page gives each coauthor's consent, or by telling a volunteer, who runs `withdraw`. The second still works once the site has closed.
- **Is a deleted story a withdrawal?** It's taken not to be. A closing site may answer 404 for everything, and that mustn't empty the archive. The copy is kept, and the run says that the story couldn't be checked.
- **Can consent be given again?** Not on the site alone, because a coauthor who withdraws and then leaves the story would look the same. A volunteer has to delete the story's file in withdrawn/.

## What must always hold
1. A story that's called complete has exactly the chapters of one contents listing, in that order and at those revisions.
2. No text or comment is ever filed under another chapter, however the chapters move while they're fetched.
3. Once any coauthor's withdrawal is known, the story isn't fetched or saved any more, and its copy is removed. Nothing else removes a story.
4. A chapter that's held isn't fetched again just because it moved, or because the run was stopped.
5. The site never gets requests faster, or more of them at once, than the volunteer allowed.
6. Every story that isn't complete or withdrawn is on the list of partial rescues.
7. A crash, a power cut or a site that has gone never spoils what was rescued before.
