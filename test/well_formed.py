#!/usr/bin/env python3
# Has an XML parser read the built program's scrolls, with no eggs, each ending, a sale and
# a deposit.
import os
import subprocess
from xml.etree import ElementTree

for arguments in ["0", "600", "700", "800 --sell best", "800 --deposit 304"]:
    command = [os.environ["PROGRAM"], *arguments.split()]
    scroll = subprocess.run(command, check=True, capture_output=True).stdout
    assert ElementTree.fromstring(scroll).tag == "{http://www.w3.org/2000/svg}svg", arguments
