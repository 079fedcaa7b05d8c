#!/usr/bin/env python3
"""Prints a pack from $PROGRAM in Chromium, on A4 and on Letter, and reads the PDFs back."""
import os
import re
import shutil
import subprocess
import sys
import zlib
from pathlib import Path

PAPERS = {"A4": (210.0, 297.0), "Letter": (215.9, 279.4)}
MM_PER_POINT = 25.4 / 72

if not shutil.which("chromium"):
    Path(os.environ["SKIP_FILE"]).write_text("Chromium isn't installed")
    sys.exit(0)


def printed(booklet, paper):
    # A headless browser has no dialog to choose the paper in.
    html = Path(booklet).read_text().replace("<style>", f"<style>@page {{ size: {paper} }}")
    Path("copy.html").write_text(html)
    pdf = Path(f"{booklet}.{paper}.pdf")
    options = ["--headless", "--no-sandbox", "--disable-background-networking"]
    files = ["--user-data-dir=profile", f"--print-to-pdf={pdf}", "copy.html"]
    subprocess.run(["chromium", *options, *files], check=True, capture_output=True, timeout=120)
    return pdf.read_bytes()


def pictures(pdf):
    """For each page, the left, top, width and height of its one white background, in mm."""
    for number in re.findall(rb"/Contents (\d+) 0 R", pdf):
        start = re.search(rb"\n" + number + rb" 0 obj.*?stream\n", pdf, re.S).end()
        drawing = zlib.decompressobj().decompress(pdf[start:]).decode("latin-1")
        unit = float(drawing.split()[0]) * MM_PER_POINT
        [found] = re.findall(r"(\S+) 0 0 \S+ (\S+) (\S+) cm\n(?:[^cq]*\n)?0 0 1860 (\d+) re", drawing)
        scale, left, top, height = map(float, found)
        yield left * unit, top * unit, 1860 * scale * unit, height * scale * unit


# The largest die makes a sheet as tall as any page is. The last page of hints has one strip.
command = [os.environ["PROGRAM"], "--pack", "9,0,0", "--seed", "7", "--die-size", "32"]
subprocess.run(command, check=True, capture_output=True)

for kind, heights in {"sheets-32mm": [254] * 9, "hints": [248, 248, 62], "keys": [254] * 9}.items():
    for paper, (paper_width, paper_height) in PAPERS.items():
        pdf = printed(f"pack-9-0-0-7-right-{kind}.html", paper)
        boxes = re.findall(rb"/MediaBox \[0 0 (\S+) (\S+)\]", pdf)
        assert len(boxes) == len(heights), f"{kind} on {paper} took {len(boxes)} pages"
        assert all(abs(float(down) * MM_PER_POINT - paper_height) < 0.5 for _, down in boxes)

        found = list(pictures(pdf))
        sizes = [(round(width, 1), round(height, 1)) for _, _, width, height in found]
        assert sizes == [(186, height) for height in heights], f"{kind} on {paper}: {sizes}"
        for left, top, width, height in found:
            assert 9.5 < left and left + width < paper_width - 9.5, f"{kind} is off {paper}"
            assert 9.5 < top and top + height < paper_height - 9.5, f"{kind} is off {paper}"
