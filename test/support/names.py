"""Fills names to their full length, with the characters that cost the most."""

WIDE = "\U0001f697"  # It takes four bytes, and four in a name's key, which is quick to make.
AWKWARD = "\U0001d160"  # It takes four bytes, and twelve in a name's key.


def padded(text, length, padding):
    return text + padding * (length - len(text))
