#!/usr/bin/env python3
"""Checks the built program against a plain model, on a large mailbox that Python's library wrote."""
import mailbox
import math
import os
import random
import re
import subprocess
from datetime import date, datetime, timedelta, timezone
from email.message import EmailMessage
from email.utils import format_datetime
from fractions import Fraction

TODAY = date(2027, 1, 7)
ROOFS = [("2400", "6", 15), ("1733.25", "4", 10), ("800", "12.5", 25)]  # area, pitch and waste

# There are few amounts, so that many quotes tie.
AMOUNTS = {
    "total": ["9,600.12", "11040", "10,800.00", "13200.5"],
    "per sq ft": ["4", "4.003", "4.125"],
    "per square": ["400", "400.30", "412.50"],
}

# Ways to get a price or a period wrong, each with the reason that it's given.
BAD_PRICES = [
    ("Same money as last time", "no total, price per square foot or price per square was found"),
    ("Our price is $450", "it doesn't say whether $450.00 is a total or a rate"),
    ("Starting at $400 per square", "the price at $400 isn't one plain amount of dollars"),
    ("Total: $10.800", "the price at $10.800 isn't one plain amount of dollars"),
    (
        "$400 per square. Total: $11,040",
        "it gives more than one price: $400.00 per square and $11,040.00 in total",
    ),
]
BAD_PERIODS = [
    ("Thanks", "it doesn't say how many days it stays valid"),
    ("Valid for 2 business days", "its validity isn't a number of calendar days from when it was sent"),
    ("Valid for 1 day. Good for 2 days", "it gives more than one validity period: 1 and 2 days"),
    ("Valid for 1 day. Quote date: Nov 1", "it has a date of its own that can't be read"),
    ("Valid for 1 day. Expires: 2026-11-01", "it ends on 2026-11-01, before its days run out"),
]
OTHER_AMOUNTS = ["0", "90", "999.99", "1000", "1,000.01", "2,150.5", "11,400"]
OTHER_AMOUNTS += ["10,800", "10,800.01", "999,999.99", "1,000,000", "11.400"]
REMARKS = ["Waste included", "Allows for WASTE", "Plus waste", "With waste removal", "Waste disposal"]
REMARKS += ["Wastage included", "Plus wastage", "With wastage removal", "Wastage disposal"]


def dollars(written):
    return Fraction(written.replace(",", ""))


def other_dollars(written):
    return dollars(written) * (1000 if re.fullmatch(r"\d{1,3}\.\d{3}", written) else 1)


def total_doubt(total, others):
    larger = [other for other in map(other_dollars, others) if total < other < 1_000_000]
    return f"it gives a total and also ${float(max(larger)):,.2f}" if larger else None


def rate_doubt(others, note):
    largest = max(map(other_dollars, others), default=0)
    if largest >= 1000:
        return f"it gives a rate and also ${float(largest):,.2f}"
    if re.search(r"(?<!\bplus )\b(waste|wastage)\b(?! removal| disposal)", note, re.I):
        return "its rate may already include waste"
    return None


def write_quote(box, rng, sender):
    unit = rng.choice(list(AMOUNTS))
    amount = rng.choice(AMOUNTS[unit])
    days = rng.randrange(40)
    zone = timezone(timedelta(hours=rng.randrange(-11, 13)))
    sent = datetime(2026, 12, 1, tzinfo=zone) + timedelta(minutes=rng.randrange(37 * 24 * 60))
    price, price_doubt = f"We quote ${amount} {unit}", None
    period, period_doubt = f"Valid for {days} days", None
    if rng.random() < 0.15:
        price, price_doubt = rng.choice(BAD_PRICES)
    if rng.random() < 0.1:
        period, period_doubt = rng.choice(BAD_PERIODS)
    others = rng.sample(OTHER_AMOUNTS, rng.choice([0, 0, 0, 0, 1, 3]))
    sign = rng.choice(["$", "$", ""])
    note = "".join(f"Crane {sign}{other}. " for other in others)
    if not sign:
        others = [other for other in others if re.search(r"\.\d\d$", other) and dollars(other) >= 1000]
    note += "".join(f"{remark}. " for remark in rng.sample(REMARKS, rng.choice([0, 0, 0, 1, 2])))
    suspicion = total_doubt(dollars(amount), others) if unit == "total" else rate_doubt(others, note)
    doubt = price_doubt or period_doubt or suspicion
    last_day = None if period_doubt else sent.date() + timedelta(days=days)

    message = EmailMessage()
    message["From"] = f"{sender} <bids@roofers.example>"
    message["Date"] = format_datetime(sent)
    text = f"{price}. {period}."
    form = rng.choice(["plain", "html", "txt"] + ([] if price_doubt or period_doubt else ["csv"]))
    if form in ("plain", "html"):
        message.set_content(note + text, subtype=form, cte=rng.choice(["7bit", "base64"]))
    else:
        sheet = f'Price,Unit,Valid days\r\n"{amount}",{unit},{days}\r\n'
        contents = (sheet if form == "csv" else text).encode()
        message.set_content(note + "See attached.")
        message.add_attachment(contents, "application", "octet-stream", filename=f"quote.{form}")
    box.add(message)
    return sender, dollars(amount), unit, sent, last_day, doubt


def cents_per_square(amount, unit, area, waste):
    bought = area * (1 + Fraction(waste, 100))
    job = {"total": amount, "per sq ft": amount * bought, "per square": amount * bought / 100}[unit]
    return math.floor(job / (area / 100) * 100 + Fraction(1, 2))


rng = random.Random(1)
box = mailbox.mbox("quotes.mbox")
quotes = [write_quote(box, rng, f"Roofer{number}") for number in range(5000)]
box.close()

for area, pitch, waste in ROOFS:
    ranking, expired, unread = [], [], []
    for sender, amount, unit, sent, last_day, doubt in quotes:
        if last_day and last_day < TODAY:
            expired.append((sender, "unclear" if doubt else "$"))
        elif doubt:
            unread.append((sender, doubt))
        else:
            ranking.append((cents_per_square(amount, unit, Fraction(area), waste), sent, sender))
    ranking.sort(key=lambda entry: entry[:2])

    options = ["--area", area, "--pitch", pitch, "--date", str(TODAY)]
    command = [os.environ["PROGRAM"], "quotes.mbox", *options]
    run = subprocess.run(command, stdout=subprocess.PIPE, text=True)
    assert run.returncode == 1
    above, middle, below = re.split(r"\nExpired\n|\nNot compared.*\n", run.stdout)
    rows = re.findall(r"^ *\d+ +\$([\d,]+)\.(\d\d) +(Roofer\d+)", above, re.M)
    shown = [(int(whole.replace(",", "") + cents), sender) for whole, cents, sender in rows]
    assert shown == [(cents, sender) for cents, _, sender in ranking]
    assert re.findall(r"^(Roofer\d+) +(unclear|\$)", middle, re.M) == expired
    assert re.findall(r"^(Roofer\d+) .*  (.+)$", below, re.M) == unread
