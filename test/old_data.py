#!/usr/bin/env python3
"""A use that was pulled before there were notices is listed, and can be acknowledged."""
import base64
import pathlib
import zlib

from harness import CUSTOMERS, Client, running_server

# The release before notices saved these. It was given the start of `with_uses` in src/main.tests,
# and then `EMBARGO seine fr all 2027-03-10..`.
FILES = {
    "state.0": (
        "eNrj0qUIcAEAZQwK+w=="
    ),
    "state.1": (
        "eNrt1k9sFFUcB/DdLRizQtBE0AdKJ4Lx0sD83x0RbJBWakRpwD8Hk/bNvLdl2unOZma20AQPFJGYGBPjXyIxosZE"
        "jSeURDRhwXjg4M0/eBHQgAnxQspJSfTNtszb7S6IR5Pv57T5zcx73/dn5m2x+B/oZVW3HEPVbGWNruiqo4maVdJK"
        "mqo6uqIqPbd7NKFBOLau5ntJPeJxoZC7gyYBjdclPIr8JIz8ZnFpxMf8WNTWReHutLAsK4QR41FaumvCT0Ym+HQ8"
        "Uo85U6ZE1Q+rii4urcgusTpvu1IsGppj6Y5tqFbXRPn84P5P7+k9+P3p1R8MfPLLXnbLgZP00nuLPr7zy3On9j3k"
        "jdLhiiPa0NSSSzW94mo66x+uUIs7TDcsVXcct2xY/aOd48rnzRs3PSoaMkq2qYuZpDY1DVpy+0fb5+LmGtE1amkV"
        "pjJqlixHpFk4fzfVDCvZFadEdW4ZWsVRRZbbs2bE2JIRn91UO7alma6rq6qtOY7KWf9oLp//e2hxrmnm6gMXfgq2"
        "L1wI2jgzO9wxh2l1W9uEuKLSmJp4csEAm+Uzs89cZ5N44pG5O57uvldYesO1e/ZMkWOHZ2qbjz/f+PkP2hGV7DyW"
        "XeyMTN4k2dX26GT/lezKwvzkh4rscOGsk4OXs4tb0uxk+4aWgl9l5OS2rDAQe2GNk771WWWwFlBPJDu0Rt40yZlP"
        "yaq1sh1GRcNXaEs7CY0SsrY3qzzCRU8n5MwM1CK/mpCtR+Udu7lLNjHZcxx6Pg1Iz0RWGnKjkDJPjIw4s1n10bCe"
        "sDCMSPlH2fxYREXzz43Lu/ikS6OxkGw/2pKbiw74azKDWHpy99WWlGIYMTkmx7EloWMxmWrp3aO1ROwDciCUa9e2"
        "lcjeF7Mrj7duIfLnO7KnejXxA3Lxd5klrk+Sixtlz1EYcPL5w/KRiNeCabL/7ayyVeywWlgVYxjXZMAK9QOx98iH"
        "37XMbUKTekyS++WzHq16PBBxV/TJZyd5HNMxTi4slt1WfB4wMn5eVgLq8oC8slJWPJrO5LdvyPReyDj5SpX91aLQ"
        "DfhkTI5/JHNFnMZiLntfkg/GVOzi85tkJr86RQNRK7/bOvBx7iUi/Ih8g4aSMBwJxJpzcvqSXAEaiE7Y9AgLq5xo"
        "D7YsDZ8e8cJqJRDvKjn7vkzghmyavLxMJtglGkhfvLNyOFuqdJKT11+VUyBCiiUekoMb4JO1ZJr8+rp8aDwd7JnZ"
        "lt3F9yTkiy/kM+50It6+r/vbd1Asvhc8fbt/e6F901X8gMcjYo+Si6fkh0ZeibgXip0mzjZHt1TTMLVy82zr+Fjn"
        "8rklrT2JwrmlbT2klTs6Wk6rt6XVlobE2V4SZ4tuWbqtGEqxqJni666VTKN59Cs93Q72nsW7wyhgvTN968ULubb3"
        "Cu2dOwRy/Tl3kNcj8aHaXI9vmfu1vPM2JTdaqMf3dnk+u2N0wRDve1bRHFvVme15ZW6Umc3NCjMtSssVxzQZ081i"
        "0VSdsu6ommEr6enbPf2i+Vyru+XyNleizUyknyhUotbkn8z56zERnfHW6DufaloubxGDm+gyOCW7dVQssq2phqEZ"
        "JVXRTUvr+q8qvzjmfpWvmDnWOzUrXu4gDNnQzl1c2ZGWxdKZmmmbtpMO19IcpWfhH678rc0GckfyG2a2bzi5rVH+"
        "cf+hNavW9q3njROHG1uPNjaxRs9EQ3yx06ArjzT6yI7hI4X2Oem2A/PpNlVLulouqyVFt03rBr0Xnmj2/g1/bXAX"
        "j2jAcgOTNPJ2zWehIkuzf/LZMHll+P3CggnvnL/O/5H5JfMtNxtesu/gZeoONLsvdItfEPHLmm1ZlmmJBSiLGbx+"
        "/J4t1+IPjAWhy/ODcXpCjmXxxUkp48/PXueu6Ba62V5urrnW0F3f+h7xdtpWSRevqq4q4h966QahF82v+HPj/7ri"
        "b13LLKe8W/eLRPeid1UtGYaqbDQ00yzmAAAAAAAAAAAAAAAAAAAAAAAAAAAAAAAAAAAAAAAAAAAAAAAAAAAAAAAA"
        "AAAAAAAAAAAAAAAAAAAAAAAAAAAAAAAAAAAAAAAAAAAAAAAAAAAAAAAAAAAAAAAAAAAAAAAAAAAAAAAAAAAAAAAA"
        "AAAAAAAAAAAAAAAAAAAAAAAAAADgf+AfvxrGpw=="
    ),
    "state.end": (
        "eNrjMjQwMTUzNTe2VDA2NDFRMDRUMFIwMrA05AIAP1gEmQ=="
    ),
}

data = pathlib.Path("data")
data.mkdir(mode=0o700)
for name, packed in FILES.items():
    (data / name).write_bytes(zlib.decompress(base64.b64decode(packed)))

CUSTOMERS.append("herald")
with running_server():
    herald = Client("herald")
    row = "2 seine fr,uk print 2027-03-01..2027-03-31 shared-use herald march"
    assert herald.ask("NOTICES") == ([f"{row} pulled"], "OK end")
    herald.run("NOTICE seine 2", "ACK seine 2")
    assert herald.ask("ORDER march") == ([f"{row} acknowledged"], "OK 1")
