#!/usr/bin/env python3
"""Checks that a text of 2 MB is read to its end in good time, however it repeats itself."""
import os
import subprocess

# Each has a type, a start, and what's repeated after that.
TEXTS = [
    ("plain", "", "bid-"),
    ("plain", "Quote #", "Q1-"),
    ("plain", "", "Expires\nnoon\n"),
    ("plain", "", "valid 30 days from our visit on 1/4/2027 and "),
    ("plain", "", "and the total is "),
    ("plain", "Item  Qty" + "  Rate" * 100_000 + "\n", "Nails  7\n"),
    ("plain", "Item\tQty\n", "Nails\t7\n"),
    ("csv", "Item,Qty\n", "Nails,7\n"),
    ("csv", "Item" + ",Qty" * 100_000 + "\n", "Nails,Rate\n"),
    ("html", "<table><tr><th>Item<th>Qty", "<tr><td>Nails<td colspan=999999>7"),
    ("html", "", "<table><tr><td>Qty<td>"),
]

for kind, start, repeated in TEXTS:
    text = start + repeated * (2_000_000 // len(repeated))
    with open("a.eml", "w") as message:
        message.write("From: Acme <bids@acme.example>\nDate: 4 Jan 2027 09:00 -0600\n")
        message.write(f"Content-Type: text/{kind}\n\n{text}\n\nTotal: $10800. Valid for 30 days.\n")
    options = ["--area", "2400", "--pitch", "6", "--date", "2027-01-07"]
    run = subprocess.run([os.environ["PROGRAM"], "a.eml", *options], stdout=subprocess.PIPE, timeout=60)
    assert run.returncode == 0 and b"$450.00" in run.stdout, (repeated, run.stdout)
