#!/usr/bin/env python3
"""Uses stand as they did in the release that cancelled acknowledgements with recalls."""
import base64
import lzma
import pathlib

from harness import Client, day, running_server

# That release saved these, with a recall of each kind. The picture n has grant 1, embargo 2, and
# paper0's uses 3 to 242, for the web on day(0) to day(239). Then:
# - Staff embargoed days 225 to 229, and moved embargo 2 onto every day. All the uses were answered.
# - They embargoed days 0 to 109, and the uses for days 104 and 105 were answered again.
# - They moved embargo 2 away, and then onto days 110 to 234.
FILES = {
    "state.0": (
        "/Td6WFoAAATm1rRGAgAhARYAAAB0L+Wj4FCpCaBdAAVuLjEcjIYLfz4DTdNmip8efGhacJcDdgLsWVzPUVMFs2U1"
        "EVOZpIn0Q9DSYDJgKjWBBgONmGwDJDYVrp4DBzvD03naP0Sgrnu0A0sETeHZvzPfK6CaappuLu/ruPfL0IDdggPr"
        "ysOrO10Byn3SEbQ1aReXDxRzFeiJEjFr14ZgAG/2ixpMrmynDl6euHvHAGf5RCr6LRZIBOWxipE/Oojdr27fKbYm"
        "NyXgcRuI50H7lLes8kFF0H7F/ikOEYvwv907OGUh1z+wq17ZWBNAPkbWZ8WEAYc/pNyKrnMLDAd4lNBg+3p4Ll6x"
        "Eeuj7Fmb9aT3IPi60j6BtmHCWXyxPExR+E+GsQBk2YVKP4SfT6TyUQTZUgQT7cufDJuMvc35CT2/obQI9bO4+gcJ"
        "sL3m6AYRHAqGUV+GmI6lUc0PMtkwH4lAezI6mQT8tThhW6zP5DtQC/a0SzPjSAfxyfxYjMvgM3dLikgjQeFNlmEK"
        "mkqyrzSCKJu7VMkH7v5cidARE9KeMNcRYFKsq6YgwS3C2/CIsUOFk4AE9idc92Lt2Eaz5J78gvy/zRkE/BebvSHd"
        "JvvKQ/nZmOKIrcZpM9YltdsHGPAXLo43LSYifo1J9P5o6lxVnUJ7BOMTD2ayETExyk5BOnCfh6INdlDcToU70Wy/"
        "fdW9oupO5bEoLa+uwieIAxTNGtg+9aiXGkvElsOFvTNzGDDwrW7OeHIBuFKQulo/ktVrvV4+MPf+NE+E39uIko8d"
        "0OU2GW4j9/o4PS+9uzUhYEfxOHPYN9tyWqwRcbUraeJtxxQC9D3grih2hQuGtfmxTvHFlL90UpmiwcGLkW9SOB8o"
        "0fBGj6wK4X6zfR6qGSRiCj5zcKut/8k6jlmuupriqsRvAegRmIlcOqPwlHRSeIAXMBztzRwgXCsLrMuGhucsRgZv"
        "h6PS2vOdQyRS2cX6W/NZBNg1T58NrXiVA3MINheJKOtrKd6sk6tAFlnLg9BHV8X5rFfPBMilrNb8suqi39R2DRA7"
        "+yj9K239WW9rVbr4yz14nBmZoZ+ugYMXwyLd4/YrwW9opxZNTfzrDQ0/gdaZA2xoso+TX7fuvFzS/Vhed7Of1buW"
        "JFMR6/HN0wLmT2y7zsLIABe+AeJhbvoel8q5p9WbDcq4LcISpsauGF/5sgIO7j+Iko7uNy4j8hd4WLG/aakXpfe1"
        "o8RfczijiKqpsdlrWbAA3/uWSmA2y1PDdPP6pgaqX74wzPPuOz367MPcgzqK+EGdeyxesWNLf2xDBG00s5GeTmYV"
        "BJLFX7JH6BiQ3FTPUFHjKeq7EtB6wrU2S2eubbOwAnKfQHGrpU8QAjFqcQvfBhuIGQkhVRx2EfzSWDdM8g1XUEgR"
        "9ExRS1pmAFxmovSlwa5U6Ko63j4eDW5xG6drBysfyz0MLglAAKcwxdkRlQgHSVHaTAAdIoT4YAgmxxIMW2Q8h3hX"
        "0hsrnCRD0J2bjXhf5OMS0ttMbzpgWFya+Y696KtdEIMp8cJlFTwt8HbKk+3hH4+niTteZeU8OGdpRAtu/O9VvknO"
        "vAIw9IF86Fx1eIPnRNzPcG/4VF0TYw1nSRGNf6Y1GDiZ6ZJdDAhkl8OoaNz3Jhipceh2ZprNc4JmH6avosar40hX"
        "C9dBeaIIfOTvj+fJ3WeDbmOYxpRPLA6OY9j+7X8PEalz0mRPOjoad+iBGDYSsa43nSAkn3Yzmqmbg/XhI38AeMB8"
        "F1m2oF7WEmtPlwzIkI4RcABaB0UkPBoC1P8eVgqHZMyLNHYR9CPeUVQAhooVhjkpHSbdHnJ0mryEF3yutRbhbxBF"
        "YkV/mZ63p0K+eu9r65ysc8kl+r06oT+GE4zXE4jSDZXTAwhUQvgbU/Ed9A0sA0zpMyazFYcW6efS3Q0PZY3aH14r"
        "8phLWrxmREGXbHu8AvWSYz+SzgQW4CCSBSTAQwZJR3eGUCeTQaPGoSoNyEkTpsqQMvQO7nTbvXQdYTq1E7JHpRZr"
        "gv/sKSdZlgSbENrL2gCzwx97HQZVS5AxBS8kx0mzUjLgZkNkEZ9YVbTe0VXjuGE3kwmckGTfiFCDOfMbP2wsqq/A"
        "5h5cdr47EuTYOStQQaKXZBhmYgoV3UpDSxx3ck5SQShZSbH5+vJnBEjGsK4OhPeIkDoFZKSBSWgqoDtrMl0hrBK2"
        "/ENmSsFLgY//9xPUSco6jN8muSRiqbagVwMSGRVvlNqFE3g2fROKxWJPkeiZG2JZSaAXFoDq82Qw9Blfa15EUQgk"
        "Q7b0ZQDp+7pwpdYKJ27TCRfEzmGw37VAhAx9hqc6AoVvWU0zzbpHI50zKXrw9ufHxNJgSjD3yCpT/BY0136GoIrb"
        "Dw/dQyE56ly0hPrtd6scxNj/YzBoTp0kxz3ufZdCCxE1NY9860fS/3g9Sve9jOy5W2kleh+ZDvTxWpVfxkcZoyd7"
        "gcNqGtFl0RbE0WTseyrgs36LZSUKosDA13LkcfQx+CDN2stUN9rqx9MYKW4slO8JBhotpm1jafKwTYT3LYe30pDB"
        "1wkhZJZ5KoPTzhk5ZiJQGIWgzI9A+pYOdQbi0LxmEnuOH+T0ksDi1I7ZdVe8s7T3oTwRmxZCf/VIvGbtmsQSmX7D"
        "JV1AhArrBm3H+pedcH4A2OvFhOKGBOHuzbcO4E9AtmNuUj0oGCDbmLYyAvetxCkFWany1z38RZm/10vspEJKr5as"
        "TiQ8Y+AIupxPBWyiuzHXPnwkmmoGJah7WeSG65+tKcke8eOcutuOWJzUhkmxeF/rBCDh1Akw3N13Z/FuUBtyBZOh"
        "lc/z4dKT8yDn60K6K1Cw27qgDBeSWYZe0vEmGw8GCAuACmyfwf3LvwNWzoQRu5gwhFGTeSKT+Qwg0w97LkImfoa/"
        "h/Di581cvc4Oq+pVelbUzoLQeGo3Zvzr1Khob/49MHLeXfFmUyHtGUg2+Bm2aETD5HPMr0y7Y3qoYoo3XfOYbFlj"
        "wtSAOKZmOhF1gmdapIE5wEDw3+KjaJLV08pSYXZ9TEJHvBAp5Z/B61gkgP8huQXB2AnXWo3JlYJHiryr9Ak7RlsX"
        "3SvijXQ0EnIwr3MHDdCGyZbQnNZuJsdm5EA5giXXocPzLLqwDSaaZRVmlYYsamintncpUyqblK+JLCdRWTVB3fV5"
        "Oxvr/lsKQSSIwieXgc6McqwL11z562HSwrDcA/SDGAWe/9/1nHj+s3Cgt18KgAaylyn5D3muReK2xLcel7tn7ouY"
        "oLahIWo/xozV0CX2yXbGb6Aa2mHHi0PjGmRRjCwUtDdLcNa7DecxZAJiYziXQaZfH5zW+AAACBwgcXrYvD0AAbwT"
        "qqEBAPYVamqxxGf7AgAAAAAEWVo="
    ),
    "state.1": (
        "/Td6WFoAAATm1rRGAgAhARYAAAB0L+Wj4AA/AAldAAUMVA6SZsAAAAAAAABfxZ0OPOatwAABJUBcJKm+H7bzfQEA"
        "AAAABFla"
    ),
}


def expect_standings(acknowledged):
    client = Client("paper0")
    rows = [row for order in ["a-0", "a-100", "a-200"] for row in client.ask(f"ORDER {order}")[0]]
    words = [" acknowledged" if n in acknowledged else " pulled" for n in range(235)] + [""] * 5
    assert rows == [
        f"{n + 3} n world web {day(n)}..{day(n)} shared-use paper0 a-{n // 100 * 100}{words[n]}"
        for n in range(240)
    ]


data = pathlib.Path("data")
data.mkdir(mode=0o700)
for name, packed in FILES.items():
    (data / name).write_bytes(lzma.decompress(base64.b64decode(packed)))

with running_server():
    expect_standings([104, 105, *range(225, 230)])
    Client("desk").run(f"EMBARGO n world web {day(104)}")
with running_server():
    expect_standings([105, *range(225, 230)])
