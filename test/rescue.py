#!/usr/bin/env python3
# Runs the built program against the practice site, over a real socket and on a real disk.
import json
import os
import pathlib
import re
import subprocess
import time

from practice_site import Story, chapter, practice_stories, serve

stories = practice_stories()
serve(int(os.environ["PORT"]), stories)


def start_rescue(archive, ids, delay="1ms", stop_after=None):
    pathlib.Path("list").write_text("".join(f"{id}\n" for id in ids))
    options = ["--site", os.environ["URL"], "--delay", delay]
    if stop_after:
        options += ["--stop-after", stop_after]
    command = [os.environ["PROGRAM"], "rescue", archive, "list", *options]
    return subprocess.Popen(command, stdout=subprocess.PIPE, text=True)


def finish(process):
    output, _ = process.communicate()
    return process.returncode, sorted(output.splitlines())


def check_edition(archive, id):
    edition = json.loads(pathlib.Path(f"{archive}/stories/{id}/edition.json").read_text())
    for saved in edition["chapters"]:
        for comment in saved["comments"]:
            comment.setdefault("parent", None)
    assert edition == {
        "title": "The Lighthouse Ledger",
        "authors": ["Ann", "Bo"],
        "version": stories[id].version,
        "chapters": stories[id].chapters,
    }


def test_practice_stories():
    assert finish(start_rescue("practice", [1, 2, 3, 4])) == (1, [
        "1: complete, 2 chapters",
        "2: complete, 11 chapters",
        "3: withdrawn, no copy kept",
        "4: partial, nothing rescued (contents: the site answered 404)",
    ])
    check_edition("practice", 1)
    check_edition("practice", 2)
    assert sorted(os.listdir("practice/stories")) == ["1", "2"]
    assert pathlib.Path("practice/partial-rescues.txt").read_text().startswith("4: partial")


def test_withdrawing_during_a_rescue():
    stories[5] = Story([chapter(n + 1) for n in range(500)])
    running = start_rescue("withdrawing", [5], delay="50ms")
    while not os.path.exists("withdrawing/stories/5/held/text-1.json"):
        assert running.poll() is None
        time.sleep(0.05)

    subprocess.run([os.environ["PROGRAM"], "withdraw", "withdrawing", "5"], check=True)
    requests_by_then = stories[5].requests
    assert os.listdir("withdrawing/stories") == []
    assert finish(running) == (0, ["5: withdrawn, no copy kept"])
    assert os.listdir("withdrawing/stories") == []
    assert stories[5].requests <= requests_by_then + 17


def test_a_long_serial():
    """It has three million words, and one chapter has 20,000 comments."""
    story = stories[6] = Story([chapter(n + 1, paragraphs=400) for n in range(500)])
    story.chapters[7] = chapter(8, comments=20_000)
    assert finish(start_rescue("long", [6])) == (0, ["6: complete, 500 chapters"])

    # Every chapter moves, and only the new one's two pages are fetched, between two listings.
    # Then consent is read once more.
    story.insert(0, chapter(501))
    story.requests = 0
    assert finish(start_rescue("long", [6])) == (0, ["6: complete, 501 chapters"])
    assert story.requests == 5
    check_edition("long", 6)

    # The long thread gets a new comment, and the site rewords an old one, which stays as it was.
    story.chapters[8] = chapter(8, comments=20_001)
    story.chapters[8]["comments"][0]["text"] = "[removed]"
    assert finish(start_rescue("long", [6])) == (0, ["6: complete, 501 chapters"])
    story.chapters[8] = chapter(8, comments=20_001)
    check_edition("long", 6)

    # A fuller page of the same version shifts every chapter, so all are fetched again.
    story.chapters.insert(0, chapter(502))
    story.requests = 0
    assert finish(start_rescue("long", [6])) == (0, ["6: complete, 502 chapters"])
    assert story.requests > 2 * 502
    check_edition("long", 6)

    # The next version's page leaves that chapter out at first. The others keep their comments.
    story.version += 1
    story.unlisted = {502}
    assert finish(start_rescue("long", [6])) == (0, ["6: complete, 501 chapters"])
    story.unlisted, story.pages = set(), 0
    assert finish(start_rescue("long", [6])) == (0, ["6: complete, 502 chapters"])
    assert story.pages == 502 + 1
    check_edition("long", 6)


def test_racing_the_closing():
    """Timed rescues of 100 stories and a long serial are repeated until they're done."""
    ids = range(100, 201)
    for id in ids:
        stories[id] = Story([chapter(n + 1, comments=n % 3) for n in range(6)])
    serial = stories[100] = Story([chapter(n + 1, paragraphs=400, comments=0) for n in range(500)])
    serial.chapters[7] = chapter(8, comments=20_000)

    code, lines = finish(start_rescue("timed", ids, stop_after="500ms"))
    assert code == 1 and len(lines) == len(ids)
    assert lines[-1] == "200: partial, nothing rescued (time ran out)"
    assert stories[200].requests == 0

    for stop_after in ["1s", "2s", "3d"]:
        code, lines = finish(start_rescue("timed", ids, stop_after=stop_after))
    assert code == 0 and len(lines) == len(ids)
    for id in ids:
        check_edition("timed", id)
        assert stories[id].pages == (500 + 400 if id == 100 else 6 + 4)

    serial.chapters[7] = chapter(8, comments=20_001)
    serial.pages = 0
    assert finish(start_rescue("timed", ids, stop_after="3d"))[0] == 0
    assert serial.pages == 1
    check_edition("timed", 100)


def run(*arguments):
    done = subprocess.run([os.environ["PROGRAM"], *arguments], stdout=subprocess.PIPE, text=True)
    return done.returncode, done.stdout.splitlines()


def front_page_links(archive):
    return re.findall("href='(.*?)'", pathlib.Path(f"{archive}/index.html").read_text())


def test_a_front_page():
    """The timed archive, with its long serial, is filled up to 500 stories and indexed."""
    ids = range(100, 600)
    for id in range(201, 600):
        stories[id] = Story([chapter(1, comments=0)])
    assert finish(start_rescue("timed", ids, stop_after="3d"))[0] == 0

    lines = [f"{id}: The Lighthouse Ledger, by Ann, Bo (complete)" for id in ids]
    assert run("index", "timed") == (0, lines)
    links = front_page_links("timed")
    assert links == [f"stories/{id}/edition.html" for id in ids]
    assert all(os.path.isfile(f"timed/{link}") for link in links)

    assert run("withdraw", "timed", "100")[0] == 0
    assert front_page_links("timed") == links[1:]


def test_one_listed_story_among_many():
    """Reading the timed archive's 499 other stories takes longer than the rescue is given."""
    stories[600] = Story([chapter(1), chapter(2)])
    running = start_rescue("timed", [600], delay="10ms", stop_after="4s")
    assert running.stdout.readline() == "600: complete, 2 chapters\n"
    assert len(running.stdout.readlines()) == 499 and running.wait() == 0


def test_withdrawing_through_a_link():
    """The long serial's held/ is moved out of the archive, where the program may not look."""
    link = "long/stories/6/held"
    os.rename(link, "big")
    os.symlink(os.path.abspath("big"), link)
    held = os.listdir("big")

    line = f"6: failed, a link is left at {link}: delete any copy that it leads to, and then the link"
    assert run("withdraw", "long", "6") == (3, [line])
    assert finish(start_rescue("long", [])) == (3, [line])
    assert os.listdir("long/stories/6") == ["held"] and os.listdir(link) == held

    os.remove(link)
    assert finish(start_rescue("long", [])) == (0, ["6: withdrawn, no copy kept"])


test_practice_stories()
test_withdrawing_during_a_rescue()
test_a_long_serial()
test_racing_the_closing()
test_a_front_page()
test_one_listed_story_among_many()
test_withdrawing_through_a_link()
