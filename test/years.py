#!/usr/bin/env python3
"""Closes five years in a row with the built program, with random changes in each month, and
compares all that it writes with a model that's written from the spec in exact fractions."""
import csv, math, os, random, subprocess
from collections import Counter, defaultdict
from fractions import Fraction
from types import SimpleNamespace

TERMS = "id department cost salvage start life method rate".split()
DEPARTMENTS = ["Fleet", "Office", "Plant, north", 'The "lab"', "Büro"]
FIGURES = """opening bought sold charged closing moved_in moved_out improved written_down cost
    accumulated""".split()
rng = random.Random(2027)


def money(cents):
    return f"{cents // 100}.{cents % 100:02}"


def month_text(month):
    return f"{month // 12}-{month % 12 + 1:02}"


def nearest(amount):
    return math.floor(amount + Fraction(1, 2))


def new_asset(id, month):
    cost = rng.randrange(10 ** rng.choice([1, 3, 6, 9, 12, 15, 18]))
    method = rng.choice(["straight", "declining", "digits"])
    return SimpleNamespace(
        id=id, department=rng.choice(DEPARTMENTS), cost=cost,
        salvage=rng.choice([0, cost // 10, cost // 2, cost]), start=month + rng.randrange(-3, 4),
        life=rng.randrange(1, 50), method=method,
        rate=rng.choice([1, 20_00, 66_67, 150_00, 1200_00]) if method == "declining" else None,
        note=rng.choice(["", "red", "two\nlines, 27\""]), charges=[])


def terms(asset):
    return [asset.id, asset.department, money(asset.cost), money(asset.salvage),
            month_text(asset.start) + "-28", str(asset.life), asset.method,
            money(asset.rate) if asset.rate else ""]


def book(asset):
    return asset.cost - sum(asset.charges)


def charge(asset, month):
    if month < asset.start:
        return 0
    remaining = book(asset) - asset.salvage
    months = max(asset.start + asset.life - month, 1)
    equal = nearest(Fraction(remaining, months))
    if asset.method == "digits":
        return nearest(Fraction(remaining * months, sum(range(1, months + 1))))
    if asset.method == "declining":
        share = nearest(book(asset) * Fraction(asset.rate, 100_00) / 12)
        if equal <= share:
            return min(share, remaining)
        asset.method = "switched"
    return equal


def write(path, rows):
    with open(path, "w", newline="", encoding="utf-8") as file:
        csv.writer(file).writerows(rows)


def read(path):
    with open(path, newline="", encoding="utf-8") as file:
        return list(csv.reader(file))[1:]


def close(month, register, assets):
    """Closes one month in the model and in the program, and returns the assets that are left."""
    totals, accounts, changes = defaultdict(Counter), Counter(), []
    for asset in assets:
        totals[asset.department]["opening"] += book(asset)

    for number in range(rng.randrange(40)):
        asset = new_asset(f'"{month}"-{number}', month)
        assets.append(asset)
        changes.append(["buy", *terms(asset), "", asset.note])
        totals[asset.department]["bought"] += asset.cost
        accounts[asset.department, "Equipment"] += asset.cost
        accounts[asset.department, "Accounts payable"] -= asset.cost

    for asset in rng.sample(assets, len(assets) // 30):
        asset.life = rng.randrange(1, 70)
        changes.append(["revise", asset.id, "", "", "", "", asset.life, "", "", "", ""])

    for asset in rng.sample(assets, len(assets) // 50):
        assets.remove(asset)
        proceeds = rng.choice([0, book(asset), asset.cost])
        changes.append(["sell", asset.id, *[""] * 7, money(proceeds), ""])
        totals[asset.department]["sold"] += book(asset)
        accounts[asset.department, "Equipment"] -= asset.cost
        accounts[asset.department, "Accumulated depreciation"] += sum(asset.charges)
        accounts[asset.department, "Accounts receivable"] += proceeds
        outcome = "Gain on sale" if proceeds > book(asset) else "Loss on sale"
        accounts[asset.department, outcome] += book(asset) - proceeds

    for asset in assets:
        cents = charge(asset, month)
        asset.charges.append(cents)
        totals[asset.department].update(assets=1, charged=cents, closing=book(asset),
                                        cost=asset.cost, accumulated=sum(asset.charges))
        accounts[asset.department, "Depreciation expense"] += cents
        accounts[asset.department, "Accumulated depreciation"] -= cents
        assert book(asset) >= asset.salvage
        assert month < asset.start + asset.life - 1 or book(asset) == asset.salvage

    out = month_text(month)
    write("changes.csv", [["action", *TERMS, "proceeds", "note"], *changes])
    subprocess.run(
        [os.environ["PROGRAM"], register, "--month", out, "--out", out, "--changes", "changes.csv"],
        check=True, stdout=subprocess.DEVNULL)

    assert read(f"{out}/register.csv") == [
        [*terms(a), money(sum(a.charges)), money(a.charges[-1]), out, a.note] for a in assets], out
    assert read(f"{out}/departments.csv") == [
        [name, str(total["assets"]), *(money(total[figure]) for figure in FIGURES)]
        for name, total in sorted(totals.items())], out

    balances = Counter()
    for entry, _, _, department, _, account, debit, credit in read(f"{out}/journal.csv"):
        cents = int(debit.replace(".", "") or 0) - int(credit.replace(".", "") or 0)
        balances[entry] += cents
        accounts[department, account] -= cents
    assert not any(balances.values()) and not any(accounts.values()), out
    return assets


first = 2027 * 12
assets = [new_asset(f"A{number}", first) for number in range(4000)]
register = "opening.csv"
write(register, [[*TERMS, "accumulated", "charge", "closed", "note"],
                 *([*terms(asset), "0", "", "", asset.note] for asset in assets)])
for month in range(first, first + 60):
    assets = close(month, register, assets)
    register = f"{month_text(month)}/register.csv"
