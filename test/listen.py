#!/usr/bin/env python3
"""Opens what the built program saves with Python's own WAV and XML readers, and listens for
each note of a scale."""
import cmath
import math
import os
import struct
import subprocess
import wave
from xml.etree import ElementTree

NAMES = "C C# D Eb E F F# G G# A Bb B".split()
SCALE = [55, 57, 59, 60, 62, 64, 66, 67, 69, 71, 72, 74, 84]
BEAT = 22050  # 240 beats a minute, at half speed.

tune = "title: <Scale> & \"co\"\nstrings: G4@5 D3 G3 C4 D4\nfrets: 22\nreach: 3\ntempo: 240\n"
tune += " ".join(f"{NAMES[pitch % 12]}{pitch // 12 - 1} r" for pitch in SCALE)
command = [os.environ["PROGRAM"], "-", "--wav", "a.wav", "--svg", "a.svg", "--speed", "50"]
subprocess.run(command, input=tune.encode(), check=True, stdout=subprocess.DEVNULL)

texts = [element.text for element in ElementTree.parse("a.svg").iter()]
assert '<Scale> & "co"' in texts

with wave.open("a.wav") as file:
    assert (file.getnchannels(), file.getsampwidth(), file.getframerate()) == (1, 2, 44100)
    assert file.getnframes() == 2 * len(SCALE) * BEAT
    samples = struct.unpack(f"<{file.getnframes()}h", file.readframes(file.getnframes()))


def level(part, pitch):
    angle = math.tau * 440 * 2 ** ((pitch - 69) / 12) / 44100
    return abs(sum(sample * cmath.exp(1j * angle * at) for at, sample in enumerate(part)))


for index, pitch in enumerate(SCALE):
    start = 2 * index * BEAT
    part = samples[start:start + 4096]
    heard = max(range(pitch - 12, pitch + 13), key=lambda candidate: level(part, candidate))
    assert heard == pitch, f"wrote {pitch}, but heard {heard}"
    assert not any(samples[start + BEAT:start + 2 * BEAT]), "a rest isn't silent"
