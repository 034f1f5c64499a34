"""Refuses a recording whose coding line could make Python find calls that its text doesn't show."""
import codecs
import re

from stet import MisleadingEncoding

CODING_LINE = re.compile(  # This is PEP 263.
    r"\ufeff?(?:[ \t\f]*(?:#[^\r\n]*)?(?:\r\n|\r|\n))??[ \t\f]*#[^\r\n]*?coding[:=][ \t]*([-\w.]+)", re.ASCII
)


def refuse_if_misleading(source):
    if (coding := CODING_LINE.match(source)) and can_mislead(coding[1], source):
        raise MisleadingEncoding(coding[1])


def can_mislead(encoding, source):
    """Whether ASCII text might mean something else in this encoding."""
    try:
        decoder = codecs.getincrementaldecoder(encoding)
    except LookupError:
        return False  # It may be another system's code page, as mbcs is.

    try:
        b" ".decode(encoding)  # This fails for a codec that isn't for text.
        # A decoder holds back a byte that may begin an escape, as + does in utf-7.
        if any(decoder().decode(bytes([byte])) != chr(byte) for byte in range(128)):
            return True
    except (LookupError, UnicodeError):
        return True

    # In gbk and its like, ASCII only changes where it's read as the end of another character.
    try:
        return source.encode().decode(encoding).encode("ascii", "ignore") != source.encode("ascii", "ignore")
    except UnicodeError:
        return False  # Python can't run this recording, so it has no calls to change.
