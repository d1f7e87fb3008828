#!/usr/bin/env python3
"""Checks that 100,000 messages with a reading for each take seconds, and that none is lost."""
import os
import subprocess

COUNT = 100_000
ACTIONS = ["Skip: withdrawn", "Price: $400 per square + $850 flat", "Valid: until 2027-01-06"]

with open("quotes.mbox", "w") as box, open("readings.txt", "w") as readings:
    for number in range(1, COUNT + 1):
        box.write("From - Mon Jan  4 09:00:00 2027\nFrom: Acme <bids@acme.example>\n")
        box.write("Date: 4 Jan 2027 09:00 -0600\n\nTotal: $10,800. Valid for 30 days.\n\n")
        readings.write(f"Source: quotes.mbox #{number}\nFrom: Acme\n{ACTIONS[number % 3]}\n\n")

options = ["--area", "2400", "--pitch", "6", "--date", "2027-01-07", "--readings", "readings.txt"]
command = [os.environ["PROGRAM"], "quotes.mbox", *options]
report = subprocess.run(command, stdout=subprocess.PIPE, check=True, timeout=60).stdout
assert report.count(b"quotes.mbox #") == COUNT
assert report.count(b"withdrawn") == report.count(b"2027-01-06") == COUNT // 3
assert report.count(b"$495.42") == report.count(b"read by hand") == COUNT // 3 + 1
