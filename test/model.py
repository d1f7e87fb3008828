#!/usr/bin/env python3
"""Checks the built program against a plain model, on a large mailbox that Python's library wrote."""
import itertools
import mailbox
import math
import os
import random
import re
import subprocess
from dataclasses import dataclass, replace
from datetime import date, datetime, timedelta, timezone
from email.message import EmailMessage
from email.utils import format_datetime
from fractions import Fraction

TODAY = date(2027, 1, 7)
USUAL_WASTE = {"low": 10, "medium": 15, "steep": 20, "very-steep": 25}
STEEPEST_PITCH = {"low": 4, "medium": 8, "steep": 12, "very-steep": math.inf}

# Each has an area, a pitch and the estimator's own percentages.
ROOFS = [("2400", "6", {}), ("1733.25", "4", {}), ("800", "12.5", {})]
ROOFS += [("2400", "6", {"medium": 12}), ("1733.25", "4", {"steep": 22, "low": 0})]
ROOFS += [("999.99", "12", {"very-steep": 100, "steep": 100})]

# There are few amounts, so that many quotes tie.
AMOUNTS = {
    "total": ["9,600.12", "11040", "10,800.00", "13200.5", "999.99", "1,000"],
    "per sq ft": ["4", "4.003", "4.125"],
    "per square": ["400", "400.30", "412.50"],
}

# Ways to get a price or a period wrong, each with the reason that it's given.
BAD_PRICES = [
    ("Same money as last time", "no total, price per square foot or price per square was found"),
    ("Our price is $450", "it doesn't say whether $450.00 is a total or a rate"),
    ("Starting at $400 per square", "the price at $400 isn't one plain amount of dollars"),
    ("Total: $10.800", "the price at $10.800 isn't one plain amount of dollars"),
    ("Roof area price: 2,400 in total", "2,400 may be an area or a count"),
    ("Bundles total: 3 per square", "3 may be an area or a count"),
    (
        "$400 per square. Total: $11,040",
        "it gives more than one price: $400.00 per square and $11,040.00 in total",
    ),
]
BAD_PERIODS = [
    ("Thanks", "it doesn't say how many days it stays valid"),
    ("Valid for 2 business days", "its validity isn't a number of calendar days from when it was sent"),
    ("Valid for 1 day. Good for 2 days", "it gives more than one validity period: 1 and 2 days"),
    ("Valid for 1 day. Quote date: Nov 1", "it has a date of its own that can't be read"),
    ("Valid for 1 day. Expires: 2026-11-01", "it ends on 2026-11-01, before its days run out"),
    ("Valid for 1 day, expiring 2026-11-01", "it ends on 2026-11-01, before its days run out"),
    ("Valid for 1 day. Accept by 5pm on 11/1/2026", "it ends on 2026-11-01, before its days run out"),
]
OTHER_AMOUNTS = ["0", "90", "999.99", "1000", "1,000.01", "2,150.5", "11,400"]
OTHER_AMOUNTS += ["10,800", "10,800.01", "999,999.99", "1,000,000", "11.400"]
REMARKS = ["Waste included", "Allows for WASTE", "Plus waste", "With waste removal", "Waste disposal"]
REMARKS += ["Wastage included", "Plus wastage", "With wastage removal", "Wastage disposal"]
REMARKS += ["Decking is billed per square foot", "Felt is priced per square", "We measured 24 squares"]


@dataclass
class Quote:
    sender: str
    source: str
    sent: datetime
    parts: list  # an amount and a unit for each
    last_day: date = None
    price_doubt: str = None
    period_doubt: str = None
    suspicion: str = None
    file_problem: str = None
    skip: str = None
    is_read_by_hand: bool = False


def dollars(written):
    return Fraction(written.replace(",", ""))


def other_dollars(written):
    return dollars(written) * (1000 if re.fullmatch(r"\d{1,3}\.\d{3}", written) else 1)


def total_doubt(total, others, note):
    larger = [other for other in map(other_dollars, others) if total < other < 1_000_000]
    if larger:
        return f"it gives a total and also ${float(max(larger)):,.2f}"
    if total < 1000 and "per square" in note:
        return f"it doesn't say whether ${float(total):.2f} is a total or a rate"
    return None


def rate_doubt(others, note):
    largest = max(map(other_dollars, others), default=0)
    if largest >= 1000:
        return f"it gives a rate and also ${float(largest):,.2f}"
    if re.search(r"(?<!\bplus )\b(waste|wastage)\b(?! removal| disposal)", note, re.I):
        return "its rate may already include waste"
    return None


def write_quote(box, rng, sender):
    unit = rng.choice(list(AMOUNTS))
    amount = rng.choice(AMOUNTS[unit])
    days = rng.randrange(40)
    zone = timezone(timedelta(hours=rng.randrange(-11, 13)))
    sent = datetime(2026, 12, 1, tzinfo=zone) + timedelta(minutes=rng.randrange(37 * 24 * 60))
    price, price_doubt = f"We quote ${amount} {unit}", None
    period, period_doubt = f"Valid for {days} days", None
    if rng.random() < 0.15:
        price, price_doubt = rng.choice(BAD_PRICES)
    if rng.random() < 0.1:
        period, period_doubt = rng.choice(BAD_PERIODS)
    others = rng.sample(OTHER_AMOUNTS, rng.choice([0, 0, 0, 0, 1, 3]))
    sign = rng.choice(["$", "$", ""])
    note = "".join(f"Crane {sign}{other}. " for other in others)
    if not sign:
        others = [other for other in others if re.search(r"\.\d\d$", other) and dollars(other) >= 1000]
    note += "".join(f"{remark}. " for remark in rng.sample(REMARKS, rng.choice([0, 0, 0, 1, 2])))
    suspicion = total_doubt(dollars(amount), others, note) if unit == "total" else rate_doubt(others, note)
    day_0 = sent.date()
    if rng.random() < 0.2:
        dated = day_0 + timedelta(days=rng.randrange(-3, 2))
        note += f"Quote {rng.choice(['#Q1042', 'No. 2026-114', '#1042,'])} dated {dated}. "
        day_0 = min(day_0, dated)
    if not period_doubt and rng.random() < 0.2:
        visit = sent.date() + timedelta(days=rng.randrange(-3, 2))
        note += f"{period} from our visit on {visit:%B %d, %Y}. "
        if visit < day_0:
            period_doubt = "its validity isn't a number of calendar days from when it was sent"
    last_day = None if period_doubt else day_0 + timedelta(days=days)

    message = EmailMessage()
    message["From"] = f"{sender} <bids@roofers.example>"
    message["Date"] = format_datetime(sent)
    text = f"{price}. {period}."
    source = f"quotes.mbox #{len(box) + 1}"
    form = rng.choice(["plain", "html", "txt"] + ([] if price_doubt or period_doubt else ["csv"]))
    if form in ("plain", "html"):
        message.set_content(note + text, subtype=form, cte=rng.choice(["7bit", "base64"]))
    else:
        sheet = f'Price,Unit,Valid days\r\n"{amount}",{unit},{days}\r\n'
        if form == "csv" and rng.random() < 0.5:
            heading = rng.choice(["Sq ft", "Squares", "Area", "Qty", "Quantity"])
            cells = rng.choice([f'"{amount}",', f',"{amount}"'])
            sheet = f"Item,Color,{heading},Amount\nPrice {unit},,{cells}\nValid days,{days}\n"
            if cells.endswith(","):
                price_doubt = f"{amount} may be an area or a count"
        contents = (sheet if form == "csv" else text).encode()
        message.set_content(note + "See attached.")
        message.add_attachment(contents, "application", "octet-stream", filename=f"quote.{form}")
        if not price.startswith("Same money"):
            source += f" > quote.{form}"
    box.add(message)
    parts = [(dollars(amount), unit)]
    return Quote(sender, source, sent, parts, last_day, price_doubt, period_doubt, suspicion)


def write_pdf(box, rng, sender):
    sent = datetime(2026, 12, rng.randrange(1, 32), tzinfo=timezone.utc)
    message = EmailMessage()
    message["From"] = f"{sender} <bids@roofers.example>"
    message["Date"] = format_datetime(sent)
    message.set_content("See attached. Valid for 30 days.")
    message.add_attachment(b"%PDF-1.4", "application", "pdf", filename="bid.pdf")
    box.add(message)
    why = "only text, CSV and HTML files can be read"
    source = f"quotes.mbox #{len(box)} > bid.pdf"
    return Quote(sender, source, sent, [], price_doubt=why, period_doubt=why, file_problem=why)


def draw_reading(rng, quote):
    """Returns a reading of the quote, or "" for none, and what the quote then is."""
    kind = rng.choice(["", "", "Skip", "Price", "Valid", "Price Valid"])
    fields = [f"Source: {quote.source}", f"From: {quote.sender}"]
    quote = replace(quote, is_read_by_hand=kind not in ("", "Skip"))
    if kind == "Skip":
        quote.skip = f"withdrawn on day {rng.randrange(100)}"
        fields.append(f"Skip: {quote.skip}")
    if "Price" in kind:
        typed, quote.parts, quote.price_doubt, quote.suspicion = [], [], None, None
        for unit in rng.choices(list(AMOUNTS), k=rng.choice([1, 1, 2, 4])):
            amount = rng.choice(AMOUNTS[unit] + ["0.0001", "0.12", "340.03"])
            unit = "flat" if unit == "total" else unit + rng.choice(["", " including waste"])
            typed.append(f"${amount} {unit}")
            quote.parts.append((dollars(amount), unit))
        fields.append("Price: " + " + ".join(typed))
    if "Valid" in kind:
        quote.last_day, quote.period_doubt = TODAY + timedelta(days=rng.randrange(-2, 4)), None
        days = rng.randrange(400)
        start = quote.last_day - timedelta(days=days)
        fields.append("Valid: " + rng.choice([f"until {quote.last_day}", f"{days} days from {start}"]))
    rng.shuffle(fields)
    return "\n".join(fields) if kind else "", quote


def waste_at(pitch, own):
    band = next(band for band, steepest in STEEPEST_PITCH.items() if Fraction(pitch) <= steepest)
    return own.get(band, USUAL_WASTE[band])


def waste_options(own):
    return [word for band, percent in own.items() for word in ("--waste", f"{band}={percent}")]


def cents_per_square(parts, area, waste):
    bought = area * (1 + Fraction(waste, 100))
    quantities = {
        "total": 1,
        "flat": 1,
        "per sq ft": bought,
        "per square": bought / 100,
        "per sq ft including waste": area,
        "per square including waste": area / 100,
    }
    job = sum(amount * quantities[unit] for amount, unit in parts)
    return math.floor(job / (area / 100) * 100 + Fraction(1, 2))


rng = random.Random(1)
box = mailbox.mbox("quotes.mbox")
found = [write_quote(box, rng, f"Roofer{number}") for number in range(5000)]
found += [write_pdf(box, rng, f"Roofer{number}") for number in range(5000, 5500)]
box.close()

readings, corrected = zip(*(draw_reading(rng, quote) for quote in found))
with open("readings.txt", "w") as file:
    file.write("\n\n".join(rng.sample(readings, len(readings))))

RUNS = [(found, []), (corrected, ["--readings", "readings.txt"])]
for (area, pitch, own), (quotes, more_options) in itertools.product(ROOFS, RUNS):
    waste = waste_at(pitch, own)
    ranking, expired, unread, set_aside = [], [], [], []
    for quote in quotes:
        doubt = quote.price_doubt or quote.period_doubt or quote.suspicion
        if quote.skip:
            set_aside.append((quote.sender, quote.skip))
        elif quote.last_day and quote.last_day < TODAY:
            expired.append((quote.sender, "unclear" if doubt else "$", str(quote.last_day)))
        elif doubt:
            unread.append((quote.sender, quote.file_problem or doubt))
        else:
            ranking.append((cents_per_square(quote.parts, Fraction(area), waste), quote))
    ranking.sort(key=lambda entry: (entry[0], entry[1].sent))

    options = ["--area", area, "--pitch", pitch, "--date", str(TODAY), *more_options]
    command = [os.environ["PROGRAM"], "quotes.mbox", *options, *waste_options(own)]
    run = subprocess.run(command, stdout=subprocess.PIPE, text=True)
    assert run.returncode == 1
    assert f" with {waste}% waste," in run.stdout.splitlines()[0]
    compared, _, last = run.stdout.partition("\nSet aside\n")
    above, middle, below = re.split(r"\nExpired\n|\nNot compared.*\n", compared)
    rows = re.findall(r"^ *\d+ +\$([\d,]+)\.(\d\d) +(Roofer\d+)", above, re.M)
    shown = [(int(whole.replace(",", "") + cents), sender) for whole, cents, sender in rows]
    assert shown == [(cents, quote.sender) for cents, quote in ranking]
    by_hand = [str(at + 1) for at, (_, quote) in enumerate(ranking) if quote.is_read_by_hand]
    assert re.findall(r"^ *(\d+)  read by hand$", above, re.M) == by_hand
    assert re.findall(r"^(Roofer\d+) +(unclear|\$).*  (\S+)  quotes.mbox", middle, re.M) == expired
    assert re.findall(r"^(Roofer\d+) .*  (.+)$", below, re.M) == unread
    assert re.findall(r"^(Roofer\d+) .*  (.+)$", last, re.M) == set_aside

# Any percentages are used, unless they'd give some roof less waste than a gentler one.
PITCHES = ["0", "4", "4.001", "8", "8.001", "12", "12.001", "100"]
os.mkdir("empty")
for _ in range(400):
    bands = rng.sample(list(USUAL_WASTE), rng.randrange(5))
    own = {band: rng.choice([0, 9, 10, 11, 15, 19, 20, 21, 25, 26, 100]) for band in bands}
    pitch = rng.choice(PITCHES)
    command = [os.environ["PROGRAM"], "empty", "--area", "1", "--pitch", pitch, *waste_options(own)]
    run = subprocess.run(command, capture_output=True, text=True)
    wastes = [waste_at(other, own) for other in PITCHES]
    if wastes == sorted(wastes):
        assert run.returncode == 0 and f" with {waste_at(pitch, own)}% waste," in run.stdout, command
    else:
        assert (run.returncode, run.stdout) == (2, "") and "--waste" in run.stderr, command
