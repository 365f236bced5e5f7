#!/usr/bin/env python3
"""Closes five years in a row with the built program, with random changes in each month, and
compares all that it writes with a model that's written from the spec in exact fractions. Then it
closes five more, most of them with --whole."""
import csv, math, os, random, subprocess
from collections import Counter, defaultdict
from fractions import Fraction
from types import SimpleNamespace

TERMS = "id department cost salvage start life method rate".split()
CHANGE_CELLS = [*TERMS[1:], "proceeds"]
DEPARTMENTS = ["Fleet", "Office", "Plant, north", 'The "lab"', "Büro"]
FIGURES = """opening bought sold charged closing moved_in moved_out improved written_down cost
    accumulated""".split()
rng = random.Random(2027)


def money(cents):
    return f"{cents // 100}.{cents % 100:02}"


def month_text(month):
    return f"{month // 12}-{month % 12 + 1:02}"


def nearest(amount):
    return math.floor(amount + Fraction(1, 2))


def new_asset(id, month):
    cost = rng.randrange(10 ** rng.choice([1, 3, 6, 9, 12, 15, 18]))
    method = rng.choice(["straight", "declining", "digits"])
    return SimpleNamespace(
        id=id, department=rng.choice(DEPARTMENTS), cost=cost,
        salvage=rng.choice([0, cost // 10, cost // 2, cost]), start=month + rng.randrange(-3, 4),
        life=rng.randrange(1, 50), method=method,
        rate=rng.choice([1_00, 20_00, 66_67, 150_00, 1200_00]) if method == "declining" else None,
        note=rng.choice(["", "red", "two\nlines, 27\""]), accumulated=0, charge=0)


def terms(asset):
    return [asset.id, asset.department, money(asset.cost), money(asset.salvage),
            month_text(asset.start) + "-28", str(asset.life), asset.method,
            money(asset.rate) if asset.rate else ""]


def book(asset):
    return asset.cost - asset.accumulated


def charge(asset, month, unit):
    """`unit` is the number of cents that charges are rounded to."""
    if month < asset.start:
        return 0
    remaining = book(asset) - asset.salvage
    months = max(asset.start + asset.life - month, 1)
    units = nearest(Fraction(remaining, months) / unit)
    if asset.method == "digits":
        units = nearest(Fraction(remaining * months, sum(range(1, months + 1))) / unit)
    if asset.method == "declining":
        share = nearest(book(asset) * Fraction(asset.rate, 100_00) / 12 / unit)
        if units <= share:
            units = share
        else:
            asset.method = "switched"
    return remaining if months == 1 else min(units * unit, remaining)


def write(path, rows):
    with open(path, "w", newline="", encoding="utf-8") as file:
        csv.writer(file).writerows(rows)


def read(path):
    with open(path, newline="", encoding="utf-8") as file:
        return list(csv.reader(file))[1:]


def cents_in(cell):
    return int(cell.replace(".", "") or 0)


class Month:
    """One month's changes, with the totals and the accounts that they have to lead to."""

    def __init__(self):
        self.totals, self.accounts, self.changes = defaultdict(Counter), Counter(), []

    def add(self, action, asset, **cells):
        self.changes.append([action, asset.id, *(cells.get(name, "") for name in CHANGE_CELLS), ""])

    def post(self, asset, figure, debited, credited, cents):
        self.totals[asset.department][figure] += cents
        self.accounts[asset.department, debited] += cents
        self.accounts[asset.department, credited] -= cents

    def move(self, asset):
        old = asset.department
        asset.department = rng.choice([name for name in [*DEPARTMENTS, asset.id] if name != old])
        self.add("move", asset, department=asset.department)
        self.totals[old]["moved_out"] += book(asset)
        self.totals[asset.department]["moved_in"] += book(asset)
        for department, sign in [(old, -1), (asset.department, 1)]:
            self.accounts[department, "Equipment"] += sign * asset.cost
            self.accounts[department, "Accumulated depreciation"] -= sign * asset.accumulated

    def improve(self, asset):
        cents = 1 + rng.randrange(asset.cost // 10 + 5)
        self.add("improve", asset, cost=money(cents))
        self.post(asset, "improved", "Equipment", "Accounts payable", cents)
        asset.cost += cents

    def revise(self, asset):
        cells = {}
        if rng.randrange(2):
            asset.life = cells["life"] = rng.randrange(1, 70)
        if not cells or rng.randrange(2):
            asset.salvage = rng.choice([0, book(asset) // 3, book(asset)])
            cells["salvage"] = money(asset.salvage)
        self.add("revise", asset, **cells)

    def write_down(self, asset):
        cents = (book(asset) - asset.salvage) // rng.choice([1, 3])
        if cents:
            self.add("writedown", asset, cost=money(cents))
            self.post(asset, "written_down", "Impairment loss", "Accumulated depreciation", cents)
            asset.accumulated += cents

    def sell(self, asset):
        """Returns whether any of the asset is left."""
        part = rng.choice([0, asset.cost, asset.cost // 2, rng.randrange(asset.cost + 1)])
        share = Fraction(part, asset.cost) if part else 1
        cost, accumulated = part or asset.cost, nearest(share * asset.accumulated)
        value = cost - accumulated
        proceeds = rng.choice([0, value, cost])
        self.add("sell", asset, cost=money(part) if part else "", proceeds=money(proceeds))
        self.totals[asset.department]["sold"] += value
        outcome = "Gain on sale" if proceeds > value else "Loss on sale"
        for account, cents in [("Equipment", -cost), ("Accumulated depreciation", accumulated),
                               ("Accounts receivable", proceeds), (outcome, value - proceeds)]:
            self.accounts[asset.department, account] += cents
        asset.cost -= cost
        asset.accumulated -= accumulated
        asset.salvage -= math.ceil(share * asset.salvage - Fraction(1, 2))
        return share < 1

    def change(self, asset):
        """Returns whether any of the asset is left. A few get most of the changes at once."""
        odds = 2 if rng.randrange(50) == 0 else 40
        for step in [self.move, self.improve, self.revise, self.write_down]:
            if rng.randrange(odds) == 0:
                step(asset)
        return rng.randrange(odds) > 0 or self.sell(asset)


def check_ledger(register, out):
    """Uses only the program's files: the journal leads from one register to the next."""
    ledger = Counter()
    for path, sign in [(register, 1), (f"{out}/register.csv", -1)]:
        for row in read(path):
            ledger[row[1], "Equipment"] += sign * cents_in(row[2])
            ledger[row[1], "Accumulated depreciation"] -= sign * cents_in(row[8])
    for _, _, _, department, _, account, debit, credit in read(f"{out}/journal.csv"):
        if account in ["Equipment", "Accumulated depreciation"]:
            ledger[department, account] += cents_in(debit) - cents_in(credit)
    assert not any(ledger.values()), out


def close(month, register, assets, is_whole):
    """Closes one month in the model and in the program, and returns the assets that are left."""
    model = Month()
    totals, accounts, changes = model.totals, model.accounts, model.changes
    for asset in assets:
        totals[asset.department]["opening"] += book(asset)

    purchases = []
    for number in range(rng.randrange(100)):
        asset = new_asset(f'"{month}"-{number}', month)
        asset.life = max(asset.life, month - asset.start + 1)  # It mustn't have ended already.
        assets.append(asset)
        purchases.append(["buy", *terms(asset), "", asset.note])
        model.post(asset, "bought", "Equipment", "Accounts payable", asset.cost)

    assets = [asset for asset in assets if model.change(asset)]
    for asset in assets:
        cents = asset.charge = charge(asset, month, 100 if is_whole else 1)
        asset.accumulated += cents
        model.post(asset, "charged", "Depreciation expense", "Accumulated depreciation", cents)
        totals[asset.department].update(
            assets=1, closing=book(asset), cost=asset.cost, accumulated=asset.accumulated)
        assert book(asset) >= asset.salvage
        assert month < asset.start + asset.life - 1 or book(asset) == asset.salvage
        assert not is_whole or cents % 100 == 0 or book(asset) == asset.salvage

    out = month_text(month)
    rng.shuffle(changes)
    write("changes.csv", [["action", *TERMS, "proceeds", "note"], *changes, *purchases])
    subprocess.run(
        [os.environ["PROGRAM"], register, "--month", out, "--out", out, "--changes", "changes.csv",
         *(["--whole"] if is_whole else [])],
        check=True, stdout=subprocess.DEVNULL)

    assert read(f"{out}/register.csv") == [
        [*terms(a), money(a.accumulated), money(a.charge), out, a.note] for a in assets], out
    assert read(f"{out}/departments.csv") == [
        [name, str(total["assets"]), *(money(total[figure]) for figure in FIGURES)]
        for name, total in sorted(totals.items())], out

    balances = Counter()
    for entry, _, _, department, _, account, debit, credit in read(f"{out}/journal.csv"):
        cents = cents_in(debit) - cents_in(credit)
        balances[entry] += cents
        accounts[department, account] -= cents
    assert not any(balances.values()) and not any(accounts.values()), out
    check_ledger(register, out)
    return assets


first = 2027 * 12
assets = [new_asset(f"A{number}", first) for number in range(4000)]
register = "opening.csv"
write(register, [[*TERMS, "accumulated", "charge", "closed", "note"],
                 *([*terms(asset), "0", "", "", asset.note] for asset in assets)])
for month in range(first, first + 120):
    assets = close(month, register, assets, is_whole=month >= first + 60 and rng.randrange(4) > 0)
    register = f"{month_text(month)}/register.csv"
