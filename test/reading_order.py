#!/usr/bin/env python3
"""Opens the built program's pictures in Chromium, and reads their text from left to right. A browser
reorders Arabic and Hebrew, so the order in the file doesn't say what a class will see."""
import html
import json
import os
import pathlib
import re
import shutil
import subprocess
import sys

BROWSER = shutil.which("chromium")

# Replaces the page with what's seen in each of its pictures. Spaces are left out.
READER = """
function leftToRight(element) {
  const letters = [], range = new Range(), nodes = document.createTreeWalker(element, NodeFilter.SHOW_TEXT);
  while (nodes.nextNode()) {
    for (const { 0: letter, index } of nodes.currentNode.data.matchAll(/[^\\s\\p{Cf}]/gu)) {
      range.setStart(nodes.currentNode, index);
      range.setEnd(nodes.currentNode, index + letter.length);
      const box = range.getBoundingClientRect();
      letters.push({ letter, x: box.left + box.width / 2 });
    }
  }
  return letters.sort((a, b) => a.x - b.x).map(each => each.letter).join("");
}
const all = (root, selector) => [...root.querySelectorAll(selector)];
document.body.textContent = JSON.stringify(all(document, "section").map(section => ({
  lanes: all(section, ".lane").map(lane => ({
    heading: all(lane, ":scope > text[font-size='15']:not([text-anchor])").map(leftToRight).join(""),
  })),
})));
"""


def plan_for(names):
    people = [f"person: {name}, loaded {0.5 + 0.3 * i:.1f} m/s, empty 1.5 m/s\n" for i, name in enumerate(names)]
    return "route: 30 m\ntime: 10 min\nhandover: 1 s\n" + "".join(people)


def picture(plan):
    pathlib.Path("plan").write_text(plan, encoding="utf-8")
    subprocess.run([os.environ["PROGRAM"], "plan", "--show", "1"], check=True, stdout=subprocess.DEVNULL)
    return pathlib.Path("bucket-chain.svg").read_text(encoding="utf-8")


def look_at(sections):
    page = pathlib.Path("page.html").resolve()
    body = "".join(f"<section>{section}</section>" for section in sections)
    page.write_text(f"<!doctype html><meta charset=utf-8><body>{body}<script>{READER}</script>", encoding="utf-8")
    options = ["--headless", "--no-sandbox", "--disable-background-networking", "--user-data-dir=profile"]
    result = subprocess.run([BROWSER, *options, "--dump-dom", page.as_uri()], capture_output=True, timeout=240)
    assert result.returncode == 0, result.stderr
    views = json.loads(html.unescape(re.search("<body>(.*)</body>", result.stdout.decode(), re.S)[1]))
    assert len(views) == len(sections)
    return views


def check_known_headings():
    ali, omar, dan, ruth, gil = "علي", "عمر", "דן", "רות", "גיל"
    arabic, hebrew = look_at([picture(plan_for(["Ana", ali, omar, "Dev"])), picture(plan_for([dan, ruth, gil]))])
    assert arabic["lanes"][0]["heading"] == f"Recommended:Ana,{ali[::-1]},{omar[::-1]},Dev"
    assert hebrew["lanes"][0]["heading"] == f"Recommended:{dan[::-1]},{ruth[::-1]},{gil[::-1]}"


if BROWSER is None:
    pathlib.Path(os.environ["SKIP_FILE"]).write_text("Chromium isn't installed")
    sys.exit()
check_known_headings()
