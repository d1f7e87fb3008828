#!/usr/bin/env python3
"""Checks the built program against a plain model, on a large mailbox that Python's library wrote."""
import mailbox
import math
import os
import random
import re
import subprocess
from datetime import date, datetime, timedelta, timezone
from email.message import EmailMessage
from email.utils import format_datetime
from fractions import Fraction

TODAY = date(2027, 1, 7)
ROOFS = [("2400", "6", 15), ("1733.25", "4", 10), ("800", "12.5", 25)]  # area, pitch and waste

# There are few amounts, so that many quotes tie.
AMOUNTS = {
    "total": ["9,600.12", "11040", "10,800.00", "13200.5"],
    "per sq ft": ["4", "4.003", "4.125"],
    "per square": ["400", "400.30", "412.50"],
}


def write_quote(box, rng, sender):
    unit = rng.choice(list(AMOUNTS))
    amount = rng.choice(AMOUNTS[unit])
    days = rng.randrange(40)
    zone = timezone(timedelta(hours=rng.randrange(-11, 13)))
    sent = datetime(2026, 12, 1, tzinfo=zone) + timedelta(minutes=rng.randrange(37 * 24 * 60))

    message = EmailMessage()
    message["From"] = f"{sender} <bids@roofers.example>"
    message["Date"] = format_datetime(sent)
    text = f"We quote ${amount} {unit}, valid for {days} days."
    form = rng.choice(["plain", "html", "txt", "csv"])
    if form in ("plain", "html"):
        message.set_content(text, subtype=form, cte=rng.choice(["7bit", "base64"]))
    else:
        sheet = f'Price,Unit,Valid days\r\n"{amount}",{unit},{days}\r\n'
        contents = (sheet if form == "csv" else text).encode()
        message.set_content("See attached.")
        message.add_attachment(contents, "application", "octet-stream", filename=f"quote.{form}")
    box.add(message)
    return sender, Fraction(amount.replace(",", "")), unit, sent, days


def cents_per_square(amount, unit, area, waste):
    bought = area * (1 + Fraction(waste, 100))
    job = {"total": amount, "per sq ft": amount * bought, "per square": amount * bought / 100}[unit]
    return math.floor(job / (area / 100) * 100 + Fraction(1, 2))


rng = random.Random(1)
box = mailbox.mbox("quotes.mbox")
quotes = [write_quote(box, rng, f"Roofer{number}") for number in range(5000)]
box.close()

for area, pitch, waste in ROOFS:
    ranking, expired = [], []
    for sender, amount, unit, sent, days in quotes:
        if sent.date() + timedelta(days=days) < TODAY:
            expired.append(sender)
        else:
            ranking.append((cents_per_square(amount, unit, Fraction(area), waste), sent, sender))
    ranking.sort(key=lambda entry: entry[:2])

    options = ["--area", area, "--pitch", pitch, "--date", str(TODAY)]
    report = subprocess.check_output([os.environ["PROGRAM"], "quotes.mbox", *options], text=True)
    above, below = report.split("\nExpired\n")
    rows = re.findall(r"^ *\d+ +\$([\d,]+)\.(\d\d) +(Roofer\d+)", above, re.M)
    shown = [(int(dollars.replace(",", "") + cents), sender) for dollars, cents, sender in rows]
    assert shown == [(cents, sender) for cents, _, sender in ranking]
    assert re.findall(r"^Roofer\d+", below, re.M) == expired
