// The fiction site's pages, which README.md describes.
import json { Json }
import rate_limit
import semaphore
import web
import ./story { Comment, Contents, Entry, Position, StoryId, Version }

// Has a permit for each request that may be under way, across all stories.
pub shared port Connections = semaphore.Semaphore

pub type Site { api: web.Client }

// What a contents page says. A listing is only given out while every author consents.
pub type Standing = listed(Contents) | withdrawn

// A page that couldn't be fetched, or that makes no sense.
pub data Trouble { reason: Text }

// Some pages of a thread, and whether the site has more or failed to give the next.
pub data Stretch { comments: List<Comment>, rest: Rest }
pub type Rest = nothing | more | failed(Trouble)

pub type Delay = Duration where 1ms <= it <= 24h, "has to be from 1ms to 24h"

data Author { name: Text = "", consents: Bool? = none }
data Byline { authors: List<Author> }
data Listing { version: Version, title: Text, chapters: List<Entry> }
data ChapterPage { text: Text }
data CommentsPage { comments: List<Comment>, more: Bool }

Byline is Json
Listing is Json
ChapterPage is Json
CommentsPage is Json

// Requests begin at least `delay` apart, retries included. If the site answers one with a
// Retry-After, they all wait.
pub fn at(url: Url, delay: Delay) -> Site {
  // A cached page could come from before the listings that are read around it.
  headers: List<(Text, Text)> = [("user-agent", "save-the-serials"), ("cache-control", "no-cache")]
  retry = web.Retry {
    max_attempts: 5,
    statuses: [429, 500, 502, 503, 504],
    first_delay: 2s,
    max_delay: 30s,
  }

  max_rate = rate_limit.WindowLimit { n: 1, per: delay }
  Site { api: web.Client { site: web.site(url), timeout: 1m, headers, retry, max_rate } }
}

// Returns the site's final answer, after any retries, whatever its status.
fn Site.get(self, path: Url) -> web.Response {
  claim never uses Http except [web.Client.send]
  claim before web.Client.send(_, asked, _) { asked == path }
  claim if succeeds { web.Client.send(_, _, _) returned :response(result) }
  claim if fails { web.Client.send(_, _, _) never returned :response(_) }

  sent = semaphore.with_permit(Connections, () => @api.send(path, web.Request {
    decompress: true,
  })) catch _ {
    fail Trouble { reason: "the request was canceled" }
  }

  match take sent {
    :response(response) => response
    other => fail Trouble { reason: other.describe() }
  }
}

fn page_in(take response: web.Response) -> List<u8> {
  if response.status != 200 {
    fail Trouble { reason: "the site answered {response.status}" }
  }

  response.body
}

fn parse<T: Json + Owned>(page: [u8]) -> T {
  json.decode<T>(page) catch e { fail Trouble { reason: "the page can't be understood: {e}" } }
}

// A withdrawal has to get through, so this accepts more than `parse` does.
const any_json = json.Options { allow_duplicates: true, keep_deeper_raw: true }

// Whether the text is JSON, and some item of its "authors" has "consents": false.
spec fn says_withdrawn(text: [u8]) -> Bool {
  source = json.text_to_parse(text, any_json)
  authors = json.last_member_offset(source, json.top_value_offset(source), "authors")
  json.is_valid_json_for_options(text, any_json)
    and any author in json.item_offsets(source, authors) {
      json.bool_at(source, json.last_member_offset(source, author, "consents")) == false
    }
}

// This looks at nothing but consent, since a withdrawn story's page may be blanked or broken in any
// other place, even in the authors' names.
fn has_withdrawal(text: Str) -> Bool {
  claim result == says_withdrawn(text)

  page = json.parse_with(text, any_json) catch _ { return false }
  authors = page.at("authors").as_list() else return false
  authors.any(author => author.at("consents").as_bool() == false)
}

// Returns the authors' names if they all consent. Silence is no permission to copy, and no reason
// to remove a copy.
fn consenting_names(authors: [Author]) -> List<Text> {
  claim succeeds == (not authors.is_empty() and every author in authors { author.consents == true })

  if authors.is_empty() or authors.any(author => author.consents != true) {
    fail Trouble { reason: "the page doesn't give every author's consent" }
  }

  authors.map(author => author.name)
}

fn standing_in(page: [u8]) -> Standing {
  claim (succeeds and result is :withdrawn) == says_withdrawn(page.utf8_lossy())

  // A listing credits every author on the page, and they all consent.
  claim if succeeds and result is :listed(contents) {
    any byline: Byline {
      json.means(json.unmarked(page), byline)
        and not byline.authors.is_empty()
        and contents.authors == byline.authors.map(author => author.name)
        and every author in byline.authors { author.consents == true }
    }
  }

  // It has the page's chapters, in the page's order.
  claim if succeeds and result is :listed(contents) {
    any listing: Listing {
      json.means(json.unmarked(page), listing)
        and contents.version == listing.version
        and contents.title == listing.title
        and contents.chapters == listing.chapters
    }
  }

  if has_withdrawal(page.utf8_lossy()) { return :withdrawn }
  authors = consenting_names(parse<Byline>(page).authors)
  Listing { version, title, chapters } = parse<Listing>(page)
  contents = Contents.checked(version, title, authors, chapters)
    else fail Trouble { reason: "the page lists no chapters, or lists one twice" }
  :listed(contents)
}

pub fn Site.contents(self, story: StoryId) -> Standing {
  claim before Site.get(_, path) { path == "/stories/{Int(story)}" }

  // A withdrawal is reported exactly when the site served one, with any status.
  claim (succeeds and result is :withdrawn)
    == any Site.get(_, _) returned response { says_withdrawn(response.body.utf8_lossy()) }
  claim if succeeds and result is :listed(_) {
    any Site.get(_, _) returned response {
      response.status == 200 and standing_in(response.body) == result
    }
  }

  response = @get("/stories/{Int(story)}")
  if response.status != 200 and has_withdrawal(response.body.utf8_lossy()) { return :withdrawn }
  standing_in(page_in(response))
}

// Returns the text of whichever chapter is at this position now.
pub fn Site.text(self, story: StoryId, position: Position) -> Text {
  claim before Site.get(_, path) { path == "/stories/{Int(story)}/chapters/{position}" }
  claim if succeeds {
    any Site.get(_, _) returned response {
      response.status == 200
        and json.means(json.unmarked(response.body), ChapterPage { text: result })
    }
  }

  parse<ChapterPage>(page_in(@get("/stories/{Int(story)}/chapters/{position}"))).text
}

// Returns up to `max_pages` of the comments at this position whose ids are above `after`, oldest
// first. The chapter there may change from one page of them to the next.
pub fn Site.comments(
  self,
  story: StoryId,
  position: Position,
  after: Int,
  max_pages: Int,
) -> Stretch {
  claim before Site.get(_, path) {
    any id: Int {
      path == "/stories/{Int(story)}/chapters/{position}/comments?after={id}"
    }
  }

  var comments = List<Comment>()
  for _ in 0..max_pages {
    page = @comments_page(story, position, comments.last()?.id else after) catch e {
      return Stretch { comments, rest: :failed(e) }
    }

    comments.extend(page.comments)
    if not page.more { return Stretch { comments, rest: :nothing } }
  }

  Stretch { comments, rest: :more }
}

fn Site.comments_page(self, story: StoryId, position: Position, after: Int) -> CommentsPage {
  path: Url = "/stories/{Int(story)}/chapters/{position}/comments?after={after}"
  page = parse<CommentsPage>(page_in(@get(path)))

  // Without these two tests, a site that kept sending the same page would be asked forever.
  if page.more and page.comments.is_empty() {
    fail Trouble { reason: "a page of comments is empty" }
  }

  var newest = after
  for comment in page.comments {
    if comment.id <= newest { fail Trouble { reason: "the comments are out of order" } }
    newest = comment.id
  }

  page
}
