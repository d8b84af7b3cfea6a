#!/usr/bin/env python3
"""Opens the built program's pictures in Chromium, and reads their text from left to right. A browser
reorders Arabic and Hebrew, so the order in the file doesn't say what a class will see."""
import html
import json
import os
import pathlib
import random
import re
import shutil
import subprocess
import sys

BROWSER = shutil.which("chromium")

# Replaces the page with what's seen in each of its pictures. Spaces are left out.
READER = """
function leftToRight(element) {
  const letters = [], range = new Range(), nodes = document.createTreeWalker(element, NodeFilter.SHOW_TEXT);
  while (nodes.nextNode()) {
    for (const { 0: letter, index } of nodes.currentNode.data.matchAll(/[^\\s\\p{Cf}]/gu)) {
      range.setStart(nodes.currentNode, index);
      range.setEnd(nodes.currentNode, index + letter.length);
      const box = range.getBoundingClientRect();
      letters.push({ letter, x: box.left + box.width / 2 });
    }
  }
  return letters.sort((a, b) => a.x - b.x).map(each => each.letter).join("");
}
const all = (root, selector) => [...root.querySelectorAll(selector)];
document.body.textContent = JSON.stringify(all(document, "section").map(section => ({
  alone: Object.fromEntries(all(section, "p").map(name => [name.textContent, leftToRight(name)])),
  texts: all(section, "text").map(text => ({ written: text.textContent, seen: leftToRight(text) })),
  lanes: all(section, ".lane").map(lane => ({
    heading: all(lane, ":scope > text[font-size='15']:not([text-anchor])").map(leftToRight).join(""),
    figures: all(lane, ".worker").map(each => [each.transform.baseVal[0].matrix.e, all(each, "title")[0].textContent]),
  })),
})));
"""


def plan_for(names):
    people = [f"person: {name}, loaded {0.5 + 0.3 * i:.1f} m/s, empty 1.5 m/s\n" for i, name in enumerate(names)]
    return "route: 30 m\ntime: 10 min\nhandover: 1 s\n" + "".join(people)


def picture(plan):
    pathlib.Path("plan").write_text(plan, encoding="utf-8")
    subprocess.run([os.environ["PROGRAM"], "plan", "--show", "1"], check=True, stdout=subprocess.DEVNULL)
    return pathlib.Path("bucket-chain.svg").read_text(encoding="utf-8")


def look_at(sections):
    page = pathlib.Path("page.html").resolve()
    body = "".join(f"<section>{section}</section>" for section in sections)
    page.write_text(f"<!doctype html><meta charset=utf-8><body>{body}<script>{READER}</script>", encoding="utf-8")
    options = ["--headless", "--no-sandbox", "--disable-background-networking", "--user-data-dir=profile"]
    result = subprocess.run([BROWSER, *options, "--dump-dom", page.as_uri()], capture_output=True, timeout=240)
    assert result.returncode == 0, result.stderr
    views = json.loads(html.unescape(re.search("<body>(.*)</body>", result.stdout.decode(), re.S)[1]))
    assert len(views) == len(sections)
    return views


def check_known_headings():
    ali, omar, dan, ruth, gil = "علي", "عمر", "דן", "רות", "גיל"
    arabic, hebrew = look_at([picture(plan_for(["Ana", ali, omar, "Dev"])), picture(plan_for([dan, ruth, gil]))])
    assert arabic["lanes"][0]["heading"] == f"Recommended:Ana,{ali[::-1]},{omar[::-1]},Dev"
    assert hebrew["lanes"][0]["heading"] == f"Recommended:{dan[::-1]},{ruth[::-1]},{gil[::-1]}"


def draw_name(rng, i):
    """Mixes both directions with digits and signs, which have none. Each i has words of its own."""
    hebrew, arabic, adlam = chr(0x5D0 + i) + "\u05df", "\u0639" + chr(0x628 + i), "\U0001e900" + chr(0x1E922 + i)
    arabic_digits = "".join(chr(0x660 + int(digit)) for digit in str(10 + i))
    words = [hebrew, arabic, adlam, arabic_digits, f"({hebrew})", f"{arabic}!", f"Bé{i}", f"{i}", f"<{i}>", f"消{i}"]
    return " ".join(rng.sample(words, rng.choice([1, 1, 2, 3, 7])))


def check_view(view):
    """Each name reads as it does in a paragraph of its own, and nothing around it is moved."""
    alone = view["alone"]
    for lane in view["lanes"]:
        standing = ",".join(alone[name] for _, name in sorted(lane["figures"]))
        assert lane["heading"].split(":")[-1] == standing, ascii(lane)

    names = "|".join(re.escape(name) for name in sorted(alone, key=len, reverse=True))
    for text in view["texts"]:
        expected = re.sub(names, lambda name: alone[name[0]], text["written"])
        assert text["seen"] == "".join(filter(str.isprintable, expected)).replace(" ", ""), ascii(text)


def check_drawn_names():
    rng, sections = random.Random(1), []
    for size in [2, 3, 4, 7, 14] * 6:
        *crew, stretch = names = [draw_name(rng, i) for i in range(size + 1)]
        rest = f"slow: {stretch}, 12 m to 16 m, 50%\nchange: 30 s, {crew[0]}, loaded 1 m/s, empty 1 m/s\nstations: even"
        paragraphs = "".join(f"<p dir=auto>{html.escape(name)}</p>" for name in names)
        sections.append(picture(plan_for(crew) + rest) + paragraphs)
    for view in look_at(sections):
        check_view(view)


if BROWSER is None:
    pathlib.Path(os.environ["SKIP_FILE"]).write_text("Chromium isn't installed")
    sys.exit()
check_known_headings()
check_drawn_names()
