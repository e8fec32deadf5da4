# Ids and names that are as long as they can be, and differ only at the end.


def table_id(number):
    return f"t{number:039}"


def household_id(number):
    return f"h{number:039}"


def group_id(number):
    return f"g{number:039}"


def guest_names(household, seats):
    return [f"{'Ọ̀' * 22} {household:06} {seat:02}" for seat in seats]


def add_household(number, seats):
    return f"ADD HOUSEHOLD {household_id(number)} bride: {'; '.join(guest_names(number, seats))}"
