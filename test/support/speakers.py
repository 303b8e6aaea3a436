"""Listens to the page. The tab needs recorded_speakers.js."""

AUDIBLE = 0.03


def peak(tab, start_ms, end_ms):
    """The loudest sound between two of the page's times. The first call ends the recording."""
    return tab.run(f"peak({start_ms}, {end_ms})")
