"""A model of the report's percentages and comparisons, which the scripts share."""
from decimal import ROUND_HALF_UP, Decimal
from fractions import Fraction


def percent(part, whole):
    rounded = (Decimal(100 * part) / whole).quantize(Decimal("0.01"), ROUND_HALF_UP)
    if rounded in (0, 100) and 0 < part < whole:
        return "<0.01%" if rounded == 0 else ">99.99%"
    return f"{rounded}%"


def comparison_row(name, before, after):
    """Each side is the bloc's power as a Fraction, or None if it's absent there."""
    def shown(power):
        if power is None:
            return "absent"
        return percent(*power.as_integer_ratio()) if power else "powerless"

    gain = Fraction((after or 0) - (before or 0))
    points = percent(*abs(gain).as_integer_ratio()).rstrip("%")
    shift = "none" if gain == 0 else f"{'up' if gain > 0 else 'down'} {points}"
    return [str(name), shown(before), shown(after), shift]
