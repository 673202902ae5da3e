"""A small fiction site to practice on, which the scripts in this folder also use.

    python3 test/practice_site.py PORT

It serves three stories on the loopback address for ten minutes. A chapter is inserted in story 2
while it's being fetched, and a coauthor of story 3 withdraws.
"""
import http.server
import json
import sys
import threading
import time
import urllib.parse

COMMENTS_PER_PAGE = 50
PARAGRAPH = "The keeper counted the ships, and the ships, being polite, held still to be counted.\n\n"


def chapter(number, paragraphs=3, comments=3):
    return {
        "id": number,
        "revision": 1,
        "title": f"Night {number}",
        "text": f"It was night {number}.\n\n" + PARAGRAPH * paragraphs,
        "comments": [
            {
                "id": n,
                "parent": n - 1 if n % 3 != 1 else None,
                "author": ["Ann", "Cy"][n % 2],
                "text": f"Thought {n} about night {number}.",
            }
            for n in range(1, comments + 1)
        ],
    }


class Story:
    def __init__(self, chapters):
        self.chapters = chapters
        self.version = 1
        self.coauthor_consents = True
        self.unlisted = set()  # The ids of chapters that the contents page leaves out.
        self.requests = 0
        self.pages = 0  # How many of those were for a text or comments.
        self.plan = {}  # What the authors do before the story's request with this number.

    def insert(self, index, new_chapter):
        self.chapters.insert(index, new_chapter)
        self.version += 1

    def withdraw(self):
        self.coauthor_consents = False

    def page(self, route, query):
        self.requests += 1
        self.plan.pop(self.requests, lambda: None)()
        if not route:
            return self.contents()

        self.pages += 1
        found = self.chapters[int(route[1]) - 1]
        if len(route) == 2:
            return {"text": found["text"]}

        rest = found["comments"][int(query["after"][0]) :]
        return {"comments": rest[:COMMENTS_PER_PAGE], "more": len(rest) > COMMENTS_PER_PAGE}

    def contents(self):
        return {
            "title": "The Lighthouse Ledger",
            "version": self.version,
            "authors": [
                {"name": "Ann", "consents": True},
                {"name": "Bo", "consents": self.coauthor_consents},
            ],
            "chapters": [
                {
                    "id": each["id"],
                    "revision": each["revision"],
                    "title": each["title"],
                    "last_comment": len(each["comments"]) or None,
                }
                for each in self.chapters
                if each["id"] not in self.unlisted
            ],
        }


class Handler(http.server.BaseHTTPRequestHandler):
    protocol_version = "HTTP/1.1"
    disable_nagle_algorithm = True

    def do_GET(self):
        url = urllib.parse.urlparse(self.path)
        _, _, story, *route = url.path.split("/")
        with self.server.lock:
            try:
                page = self.server.stories[int(story)].page(route, urllib.parse.parse_qs(url.query))
                status, body = 200, json.dumps(page).encode()
            except LookupError:
                status, body = 404, b""

        self.send_response(status)
        self.send_header("Content-Length", str(len(body)))
        self.end_headers()
        self.wfile.write(body)

    def log_message(self, *_):
        pass


def serve(port, stories):
    """Serves the stories, by their ids, until this process ends."""
    server = http.server.ThreadingHTTPServer(("127.0.0.1", port), Handler)
    server.stories, server.lock = stories, threading.Lock()
    threading.Thread(target=server.serve_forever, daemon=True).start()


def practice_stories():
    sizes = {1: 2, 2: 10, 3: 3}
    stories = {id: Story([chapter(n + 1) for n in range(size)]) for id, size in sizes.items()}
    stories[2].plan[20] = lambda: stories[2].insert(0, chapter(11))
    stories[3].plan[4] = stories[3].withdraw
    return stories


if __name__ == "__main__":
    serve(int(sys.argv[1]), practice_stories())
    time.sleep(600)
