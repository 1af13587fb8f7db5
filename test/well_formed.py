#!/usr/bin/env python3
# Has an XML parser read the built program's scrolls, with no eggs and with each ending.
import os
import subprocess
from xml.etree import ElementTree

for eggs in ["0", "600", "700"]:
    scroll = subprocess.run([os.environ["PROGRAM"], eggs], check=True, capture_output=True).stdout
    assert ElementTree.fromstring(scroll).tag == "{http://www.w3.org/2000/svg}svg", eggs
