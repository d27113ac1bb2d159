#!/usr/bin/env python3
"""Runs the built program on a national-sized plan, and on one with the largest numbers, and
compares every allowance with a model that's written from README.md."""
import json
import os
import random
import subprocess
from fractions import Fraction

BILLION = 10**9
MOST_HOURS = 10**12
MOST_SHARES = 10**6


def members_of(node):
    return node.get("institutions") or node.get("projects") or node.get("users") or []


def add_up(node, machine, factors):
    """Returns what a node can take and its faded usage, with the same for its members."""
    members = [add_up(member, machine, factors) for member in members_of(node)]
    weeks = node.get("usage", {}).get(machine, [])
    wanted = node.get("demand", {}).get(machine, 0) + sum(each["wanted"] for each in members)
    wanted = min(wanted, node.get("cap", {}).get(machine, wanted))
    inside = sum(each["guaranteed"] for each in members)
    return {
        "name": node.get("name"),
        "shares": node.get("machine_shares", {}).get(machine, node.get("shares")),
        "wanted": wanted,
        "guaranteed": min(max(node.get("guarantee", {}).get(machine, 0), inside), wanted),
        "usage": sum(map(int.__mul__, weeks, factors)) + sum(each["usage"] for each in members),
        "members": members,
    }


def divide(hours, weights, wants):
    """Serves the members that have weight, and then the others as equals."""
    given = {}
    for group in (
        {at: weight for at, weight in enumerate(weights) if weight > 0},
        {at: 1 for at, weight in enumerate(weights) if weight == 0},
    ):
        asked = [wants[at] for at in group]
        taken = min(hours, sum(asked))
        given.update(zip(group, divide_by_weight(taken, list(group.values()), asked)))
        hours -= taken
    return [given[at] for at in range(len(wants))]


def divide_by_weight(hours, weights, wants):
    """Serves the members that want least for their weight first, and then rounds the rest."""
    exact = [0] * len(wants)
    left, weight = Fraction(hours), sum(weights)
    for at in sorted(range(len(wants)), key=lambda at: Fraction(wants[at], weights[at])):
        exact[at] = min(Fraction(wants[at]), left * weights[at] / weight)
        left -= exact[at]
        weight -= weights[at]

    whole = [int(each) for each in exact]
    by_fraction = sorted(range(len(wants)), key=lambda at: whole[at] - exact[at])
    for at in by_fraction[: hours - sum(whole)]:
        whole[at] += 1
    return whole


def divide_and_lift(hours, weights, members):
    granted = [each["guaranteed"] for each in members]
    others = range(len(members))
    while True:
        wants = [members[at]["wanted"] for at in others]
        given = dict(zip(others, divide(hours, [weights[at] for at in others], wants)))
        short = {at for at in others if given[at] < granted[at]}
        if not short:
            return [given.get(at, guaranteed) for at, guaranteed in enumerate(granted)]

        hours -= sum(granted[at] for at in short)
        others = [at for at in others if at not in short]


def hand_down(node, hours, entitlement, shares_above, prefix, allowances):
    members = node["members"]
    all_shares = sum(each["shares"] for each in members)
    entitlements = [each["shares"] and entitlement * each["shares"] // all_shares for each in members]
    weights = [
        max(1, each["shares"] * BILLION * entitled // (entitled + each["usage"]))
        if each["usage"] and each["shares"] and 0 not in shares_above
        else each["shares"] * BILLION
        for each, entitled in zip(members, entitlements)
    ]
    granted = divide_and_lift(hours, weights, members)
    for member, given, entitled in zip(members, granted, entitlements):
        path = prefix + member["name"]
        allowances[path] = given
        hand_down(member, given, entitled, shares_above + [member["shares"]], path + "/", allowances)


def model(plan, machine):
    fade = plan["weekly_fade_percent"]
    factors = [fade * BILLION // 100]
    while factors[-1] > 0:
        factors.append(factors[-1] * (100 - fade) // 100)

    hours = plan["machines"][machine]
    root = add_up(plan, machine, factors)
    given = min(hours, root["wanted"])
    allowances = {}
    hand_down(root, given, hours * BILLION, [], "", allowances)
    return {"hours": hours, "idle": hours - given, "allowances": allowances}


def make_plan(machines, sizes, weeks, most_hours, most_shares):
    """`sizes` counts the institutions, the projects in each and the users in each of those."""

    def amount(most):
        return random.choice([0, most, int(most ** random.random())])

    def node(name, cap, **rest):
        return {
            "name": name,
            "shares": max(1, amount(most_shares)),
            "machine_shares": {each: max(1, amount(most_shares)) for each in some(0.1)},
            "cap": {each: amount(min(cap, MOST_HOURS)) for each in some(0.1)},
            **rest,
        }

    def some(chance):
        return [machine for machine in machines if random.random() < chance]

    def user(at):
        demand = {each: amount(most_hours) for each in some(0.7)}
        usage = {each: [amount(most_hours) for _ in range(weeks)] for each in some(0.5)}
        return node(f"u{at}", most_hours, demand=demand, usage=usage)

    def project(at):
        return node(f"p{at}", most_hours * 5, users=[user(each) for each in range(sizes[2])])

    def institution(at):
        return node(f"i{at}", most_hours * 99, projects=[project(each) for each in range(sizes[1])])

    institutions = [institution(at) for at in range(sizes[0])]
    return {"machines": machines, "weekly_fade_percent": 15, "institutions": institutions}


def add_guarantees(node, machine, hours):
    """Splits the hours among the members within their caps, and guarantees half of the parts."""
    members = members_of(node)
    parts = [random.random() ** 3 for _ in members]
    total = sum(parts) + 0.001
    for member, part in zip(members, parts):
        own = min(int(hours * part / total), member["cap"].get(machine, hours))
        if random.random() < 0.5:
            member.setdefault("guarantee", {})[machine] = own
        add_guarantees(member, machine, own)


def end_awards(node):
    """Gives 0 shares to none, some or all of each branch's members."""
    chance = random.choice([0, 0.3, 1]) if "name" in node else 0.3
    for member in members_of(node):
        if random.random() < chance:
            member["shares"] = 0
        end_awards(member)


def run(*arguments):
    command = [os.environ["PROGRAM"], *arguments]
    return subprocess.run(command, check=True, stdout=subprocess.PIPE, text=True).stdout


def check(plan, first, second):
    with open("plan.json", "w") as file:
        json.dump(plan, file)

    printed = json.loads(run("allocate", "plan.json", "--json"))
    for machine in plan["machines"]:
        expected = model(plan, machine)
        assert printed[machine] == expected, f"the allowances on {machine} differ from the model's"

        explanation = run("explain", "plan.json", first, second, "--machine", machine)
        for path in (first, second):
            assert f"\n{path} gets {expected['allowances'][path]:,} hour" in explanation, explanation

    rows = len(printed[machine]["allowances"])
    assert run("allocate", "plan.json").count("\n") == len(printed) * (rows + 3) - 1


def check_with_and_without_guarantees(plan, first, second):
    check(plan, first, second)
    for machine, hours in plan["machines"].items():
        add_guarantees(plan, machine, hours)

    check(plan, first, second)
    assert "\nSet aside for " in run("explain", "plan.json", first, second)


random.seed(1)

# 20,000 users with a year of usage, on a crowded machine, a busy one and a quiet one.
machines = {"crowded": 1_000_000, "busy": 200_000_000, "quiet": 2_000_000_000}
national = make_plan(machines, (50, 20, 20), 52, 100_000, 100)

# 20,000 users in one project, with the largest hours and shares.
machines = {"largest": MOST_HOURS, "smallest": 1}
largest = make_plan(machines, (1, 1, 20_000), 2, MOST_HOURS, MOST_SHARES)

check_with_and_without_guarantees(national, "i0/p0/u0", "i49/p19/u19")
check_with_and_without_guarantees(largest, "i0/p0/u0", "i0/p0/u19999")

# The same plans with shares of 0. In the second, only the last user has any, and wants little.
end_awards(national)
check(national, "i0/p0/u0", "i49/p19/u19")

users = largest["institutions"][0]["projects"][0]["users"]
for each in users[:-1]:
    each.update(shares=0, machine_shares={})
users[-1]["demand"] = {"largest": 1}
check(largest, "i0/p0/u0", "i0/p0/u19999")
