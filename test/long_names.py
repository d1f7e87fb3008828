#!/usr/bin/env python3
"""Checks that no field of one message can pad the rows of 2,000 others."""
import os
import subprocess

HUGE = "x" * 100_000
OFFER = "Total: $10,800. Valid for 30 days."


def message(body, sender="Acme <bids@acme.example>", fields=""):
    header = f"From: {sender}\nDate: 4 Jan 2027 09:00 -0600\n{fields}"
    return f"From - Mon Jan  4 09:00:00 2027\n{header}\n{body}\n\n"


ODD_ONES = [
    message(OFFER, sender=f"{HUGE} <bids@acme.example>"),
    message(OFFER, sender=f"{HUGE}@acme.example"),
    message("Hello", sender=f"{HUGE} <bids@acme.example>"),
    message(OFFER, fields=f"Content-Type: text/plain; name={HUGE}.txt\n"),
    message("%PDF", fields=f"Content-Type: application/pdf; name={HUGE}.pdf\n"),
    message("%PDF", fields=f"Content-Type: application/{HUGE}\n"),
    message(f"{OFFER} Bond ${'9' * 100_000}"),
]

for odd_one in ODD_ONES:
    with open("quotes.mbox", "w") as box:
        box.write(odd_one + (message(OFFER) + message("Hello")) * 1000)
    options = ["--area", "2400", "--pitch", "6", "--date", "2027-01-07"]
    run = subprocess.run([os.environ["PROGRAM"], "quotes.mbox", *options], stdout=subprocess.PIPE)
    assert run.returncode == 1
    assert run.stdout.count(b"quotes.mbox #") == 2001
    assert len(run.stdout) < 2001 * 250, len(run.stdout)
