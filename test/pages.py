#!/usr/bin/env python3
# Checks every page at the project's top: it has a heading with text under it, and each file or
# folder that it names is there. A page that's only "@OTHER.md" is read as that other page.
import pathlib
import re
import sys

PROJECT = pathlib.Path(__file__).resolve().parent.parent
# A code block may name files that it makes itself.
CODE_BLOCK = re.compile(r"^```.*?^```$", re.MULTILINE | re.DOTALL)
FILE_OR_FOLDER = re.compile(r"[\w./-]+(?:\.(?:stet|tests|md|json|txt|sh|py)|/)(?![\w/])")


def faults(page):
    text = page.read_text()
    if other := re.fullmatch(r"@(\S+)\s*", text):
        text = (PROJECT / other[1]).read_text()

    if not re.match(r"# \S.*\n\s*\S", text):
        yield "doesn't begin with a heading and text"
    for name in sorted(set(FILE_OR_FOLDER.findall(CODE_BLOCK.sub("", text)))):
        if not (PROJECT / name).exists():
            yield f"names {name}, which isn't there"


# The ticket is left out, since it may name what's gone or still to come.
pages = [page for page in sorted(PROJECT.glob("*.md")) if page.name != "TICKET.md"]
found = [f"{page.name} {fault}" for page in pages for fault in faults(page)]
if found:
    sys.exit("\n".join(found))
