"""Reads the words in the air. The tab needs reading.js."""

PENNANTS = {"RIGHT OF WAY", "GIVE WAY!"}


def words(tab):
    return [line["words"] for line in tab.run("measure()") if line["words"] not in PENNANTS]
