// Scans for trying the ring rule, most of which are the owner's. Each but the oval is a 10 mm ball.
import codec
import random
import ./samples { random_direction }
import ./scans { Radius }
import ./sphere { Level, Sphere, Vector, point_count }

fn radius_of(length: F64) -> Radius {
  Radius(u16(length.round().to_int(1, scans.max_radius) else panic("it's the size of a pearl")))
}

pub fn ball(level: Level, radius: Radius = 5000) -> List<Radius> {
  List.filled(point_count(level), radius)
}

// Returns the scan with each of the points lower by the depth.
pub fn dipped(take radii: List<Radius>, points: [Int], depth: u16 = 40) -> List<Radius> {
  for point in points { radii[point] -= depth }
  radii
}

// Returns the points at which z is between two heights.
pub fn band(sphere: Sphere, low: F64, high: F64) -> List<Int> {
  points = List.filled_by(sphere.size(), point => point)
  points.filter(point => low < sphere.directions[point].z < high)
}

// Returns the points at which z is 0, in order from the x axis. At level 3 there are 32, and each
// level has twice as many. Each is 1 or 2 steps from the next.
pub fn equator(sphere: Sphere) -> List<Int> {
  points = List.filled_by(sphere.size(), point => point)
  in_plane = points.filter(point => sphere.directions[point].z == 0.0)
  in_plane.sorted_by(point => -sphere.directions[point].y.atan2(sphere.directions[point].x))
}

// The ring is 150 µm deep, and its width is in micrometers too.
pub fn ringed_ball(sphere: Sphere, axis: Vector, width: F64) -> List<Radius> {
  sphere.directions.map(direction => {
    off_center = 5000.0 * (direction.dot(axis.unit()).asin() - F64(0.2).asin()) / (width / 2.0)
    radius_of(5000.0 - 150.0 * max(1.0 - off_center.powi(2), 0.0).powi(2))
  })
}

// It has a few scratches, whole or dotted, that are about as long and as deep as a groove has to
// be.
pub fn scratched_ball(sphere: Sphere, edit rng: random.Rng) -> List<Radius> {
  noise = rng.below(3) * rng.below(6)
  var radii = List.filled_by(sphere.size(), _ => Radius(u16(5000 + rng.below(noise + 1))))
  spacing = 1.2 / F64(1 << min(sphere.level, 5))
  for _ in 0..1 + rng.below(4) {
    (axis, toward) = (random_direction(edit rng), random_direction(edit rng))
    middle = toward.plus(axis.times(-toward.dot(axis))).unit()
    (half_length, half_width) = (0.45 + 0.4 * rng.float(), spacing * (0.4 + 0.6 * rng.float()))
    (depth, density) = (rng.between(38, 80), 0.6 + 0.6 * rng.float())
    for point, direction in sphere.directions {
      if direction.dot(axis).abs() < half_width
          and direction.dot(middle) > half_length.cos()
          and rng.float() < density {
        radii[point] -= u16(depth)
      }
    }
  }

  radii
}

// It's 12 by 18 mm.
pub fn oval(sphere: Sphere, axis: Vector) -> List<Radius> {
  sphere.directions.map(direction => {
    along = direction.dot(axis.unit()).powi(2)
    radius_of(1.0 / (along / 81e6 + (1.0 - along) / 36e6).sqrt())
  })
}

// The owner's lot for trying sheets, at level 4.
pub fn sheet_lot() -> List<(Str, List<Radius>)> {
  sphere = Sphere(4)
  (upper, lower) = (band(sphere, 0.36, 0.44), band(sphere, -0.74, -0.66))
  [
    ("plain", ball(4)),
    ("shy", dipped(ball(4), [700], 1)),
    ("pitted", dipped(dipped(dipped(ball(4), [0], 150), [1], 80), [200], 79)),
    ("one-ring", dipped(ball(4, 5100), upper, 120)),
    ("two-rings", dipped(dipped(ball(4, 5100), upper + lower, 120), [25], 100)),
    ("one-ring-b", dipped(ball(4, 5140), upper, 120)),
    ("oval", sphere.directions.map(at => radius_of(5250.0 + 420.0 * at.z * at.z))),
    ("eleven", ball(4, 5500)),
  ]
}

// This has level 4, and 15 pits.
pub fn pitted_ball() -> List<Radius> {
  points = "72 115 137 196 272 275 276 313 333 421 424 436 452 453 475 548 560 567 603 625 626 633 "
    + "764 765 768 769 858 1057 1068 1070 1073 1074 1075 1077 1215 1220 1221 1222 1223 1297 "
    + "1298 1301 1302 1321 1323 1637 1638 1640 1687 1750 1753 1755 1796 1833 1834 1847 1980 "
    + "1989 2113 2114 2118 2119 2129 2131 2178 2179 2208 2210 2211 2377 2385 2391 2420 2430 "
    + "2431 2483 2486 2488 2489 2497 2513 2544 2546"
  depths = "33 9 109 129 8 30 26 89 144 90 5 9 34 4 85 140 15 46 43 4 115 27 40 93 57 22 1 111 87 "
    + "94 98 1 127 58 3 21 8 101 106 22 69 58 11 15 10 20 110 63 79 103 100 97 5 100 94 2 10 "
    + "37 10 23 14 9 48 49 95 124 40 91 115 93 29 114 56 117 4 37 17 71 108 24 60 140 5"
  var radii = ball(4)
  for i, point in numbers(points) { radii[point] -= u16(numbers(depths)[i]) }
  radii
}

fn numbers(text: Str) -> List<Int> {
  text.words().map(word => word.to_int() else panic("a number"))
}

// This has level 4, and 15 µm of noise. Each byte is a radius less 4,900.
pub fn noisy_ball() -> List<Radius> {
  encoded =
    "ZV+CcFhsYlBdcUV7b3FHbFdNWGhki3V6b2dlil9Ta2NlUFhiXml6aWteT2lkWlhvbWJwTWN4X2hgaVVOcWtyVmhh"
      + "RE9rfVx9VG1fU3Faa3FaWmJif21aZmFicmxfb3NsW3p6V3FvbG9hYJOPT4VvZXJ4Zmt5Vk5re15rXWRihEtbUGmD"
      + "RTltYmNlZF9eZVxebm5zdWmAbGdEdWtiTF9VYmhiYmKDVW1XX3VVY1N6aW9jdFFsQ3dbXXhjbVxec1pcbV9NYX1Z"
      + "TXFdW4RmU21ejWpfXWJZb4JHZGxkc3NmW3NaWmFnXGBndVlXUGBnbV5RUXNucHJlXVRlYFNbUGxmeGVgb2lEY09Q"
      + "VHV+XmxwaYFiXFBXY0Z0Sk9bXV5ffl1uVXthZ1JXZE9qZzZnclZpfWNifGl5VmJsbHJxX19fb3BZa19bZXJfV4CI"
      + "V15jZWBhaU5Zel90X1xSamg5W3pybVdpV2NvdUt0f1dlcmNxZW+PdmJZalVQW2ZeZ1V0Z2JWYl5gT25lfXNQWWtp"
      + "ZmJtdlFkU09Wcnl7aGBja11jV11lZWt3b21ZcoRfREh1cGVheV1uYHB3b3VgbG6BaGpcakxgeFtgb1lpVV52UUhM"
      + "bl15S2lDhm9fXGNFRVFcUnlDbVNgWWdrUndWTWFxaV96U1d9dl1lXGhjVFFiWVxeYn1pW2pRVmdXVXt9clNKV1FX"
      + "XWmFVWBMenJpWGJoQmRsVXZcbHFuUmltXFNlbnl5akljXnlvUU9mVElLeGpTYVtXdHd0XndOSFlccFNlaGlcXlZi"
      + "WGtoYmZmcHVId2lxdF5Xcn9cS3FyYlN/X2dbeml3cW5hX1pfT210ZTtYRl96UFxjY2pza19NZVpmZ1hkY0tfbkZj"
      + "d1RfTntoZ2RlcWZNbIx2Z2ddXFthY2NQXGhub1puZHVceWJmZWVWbV52YlNIU3Bkc3BtUmZVeVxpXWp7aXs9V1Jn"
      + "U35maolYYGxba09qUmtUdVprVGxFM1hzcHtnU2RsW2puWH1WXmJiVnlkXFVrZ1tpgWRPbHxiWWxgcmpnXnBnXGpc"
      + "eGZjb1tecHtuR2NzWGdgdXFwQn9iZlFadVZncWB8VV9sTF1panFfbXdpUmmHW1ptYVhneGh2ZFh0ZHZyamdgP2Ff"
      + "X3BfV29UcWlxe3ltZINnZ2Bcd3l1T29OTXpogn1OS35WYGx2b1FlZXpcd3ZkYHh+U0ljbV9NWW5UdGhiRUZka297"
      + "ZWJremB6dTRtf2V3ZWthZk9TVnV0aXBUXW1VSkV7Y2VpelBWXoRPUGRbdmdje0hOdU5dXoBpanRWdGpAVFJua3lv"
      + "S0lVZEhQZlJkZkpuc2FoZmtKY1ZbTl5Re1lUb3Zea2NgZm9nZF53d1ZmcWJlf2hTXVhhZ2hfUFduZGNhfWJrXW9V"
      + "a21fYG2FemN7U2d3YGxzYHJBY2lZVWFmZGU1XmxqcXODYp5uZFJkdn9sWG9UT31be1hoU3J6ZV9UT3hcVXBhaVNq"
      + "SmZjblRln3RJTnZeYmlkb1RuelRXWX9NX1BobnVVV3lnZ0VeO2NpbGNzdmJve4NOcHlyVGlkZ2RRYmlwdmZpW2Rl"
      + "UHRXf3pka2ZoRmJSbmNWbHZjTW52bIdZVGtUaWRwbWVZWW5oY2Nbc1xyfGZhalNOeWljeGpPY11zWmNxWmB0amxh"
      + "UmZ3UGNtaGVvelpdcldahnZTZnB4cVdbc2VZbGpWW2hwZ1pGWFFjVGlPaHhhVWiBXlJ3ZE9adVBYd11QY3VKdWhr"
      + "bmJHY26EXFNxUl9ZWl5iTFhtY1VbcGpBc3FebGuIXzdmZjthbmhgW15udGRZYlNicmFwSYdqWGJSZFd5cGtdV1h4"
      + "UGdeZGxwcGdZVlxqcWhxZVdXeGpnYGtoXGRcWmZUb19yVVeAemh7bGtpfHNSZktfYW9xX2V2ZVxhemZnZGxjdnlp"
      + "TXZoZURuajdti3xqYVt9b1tRbl+Cc2dtalZsdVxea2F3cXRpY3lsbHlZTWBqdGFeW2NeeItjZmBpWmNbY1twVHpn"
      + "UlBZTWSEYm5nYYBrUWVSYWd4aFpnalpidopsWXJaWmJLm2llb1M8bG9jWWlbdmNvSlhZalZaUV9LU2xufXZ5bVlX"
      + "cHNWc2ZrVkVQX3Bgd1J9aVxdclVSZG5hYHVkZH59VlVTbW1gYlloc09bcGhgYjxSX2BYYGNSZGRkaW+CQYNmb2Bp"
      + "XmODa1V2YVRQcGRuTVBhbV13YlVsbmtoT2tfTWRjWm1aVXhpdHVpeUdhgVFJXVxaYFtoYm5hXmhUYGtdcWBjaGZk"
      + "SGSISVtcalZfXk5kd2ZjYVxNZG5ISGd9eWlUgGRYVHdjclRrWXNMc1dfUnpjZFleY2JgaHRuZ2VXcFFbeEdfZWly"
      + "aJJZWldqeGtibm95S2d1aFJvXWiGXl5tWWtWa0WCdGeAaWRYZ1xZO2lrblJkSnBdV1dYb1ZSdUxfZF9wXWdhfmt4"
      + "bFliaF9MZV1pX2tUU2FuWlpVPm5cS2pmgm5zan9ob2hbT3ZufVg+b0BfVFhHWE1kWGdJhnxqbXlVZYBAbWpfbmpd"
      + "bGBza1qCX2pgdllZbE1ib31OTVpscVx3Wmtgf3l2XExeXFlZXmx3dHxFbol0cXJjYF1dYVp8bnN+aXNaam9ScGVd"
      + "emdkclxPcnVcaWVpdWdwcmBrX2N4WXBjXWdcTXVwXlJWf1Zbg0ZTVlxFZ1FQalZrWH5TaVN6SGBnX2JdXGmCbGxb"
      + "V2ZafmR9YXdOgFJoYmNxV2xNTnF5Vm1gfWuAX4Jcf3BOdWhzV19RfmRBcWiOYW1fNXRdcGZCY3N0dF1Sa1V5YnFq"
      + "cmxsaFlMS3daa0dfh4RvaXCGUmZdOGd1XFR6XGFeYWhzbIZUaWKJTGR0WWZnbGhTckBWWGJom31kantuYkdEbXZk"
      + "jWpSbVR4X19kfE55fnNldF1Zd05rXV9lXXlZVFBmZ2RnVGpyTmFkYFhbVH5RVU1oVW5ma3BlXmZ0V2B/anlvSl5R"
      + "aGNwaV93UEtzbG9Xb29lZWJsT3pWVXhkTGhca1JkXn5VdXNrYG1YdUp7Xlxpf2OFY2tPZWNcT1xqcIBFgHNkeWlM"
      + "b09wUUp0XVuAZX1hY0V4XnRaR2l1QVJ4fV9obmtTdX9nZ1ttb1xKTm1nXkNNflVVdHhcZ2tsXWVtfGtJVVZwfGxS"
      + "X2NyZ3BdglFidXFSWl9xckxgZ3RueF1aZ2mJZWJUaF1uYldWWmM5WGJPbl9uaF54cVFgT1piXGBsdW1zWl5zW2tm"
      + "bXZmXFiAclBOP2RaPWdkgWVOZWVTT1pjdFhpflVTWmxVdFpaanFdYnF/XHF0bmZoU2FXXGeCaF52VXJYaYJiWWFt"
      + "QoNTa21YYHVdbmNjZmlgdGVmQUtwbmh2SGFvcXRwYnlZXn5feVhkc0tiQlhiZHNVfV5UaW5x"
  (codec.from_base64(encoded) else panic("it's base64")).map(byte => Radius(4900 + u16(byte)))
}

// The owner's lot for trying lighter copies: four noisy pearls of level 4. It's kept as a catalog
// with a tolerance of 0, which is much shorter than the scans and gives them back exactly.
pub fn packed_noisy_lot() -> List<u8> {
  encoded =
    "UFJMUwLrAQAAAAAAAAQAAMgA9AGwBGQAKABQAAQAB3otcGxhaW4ASQCIEwVrApbWUT3KqLbq9JLKWKxmkswSjywF"
      + "/paOQV4hMQZrVx2e03NLUF4oKIaaeegiIgyh8uwgZTbhBe2qjT4FpXFyOHzQDcDnA+gDAAAABnJpbmdlZAR3AEgU"
      + "BKnvtEWrYlxuCKU2fdi9rW/kHEpkYaFhtSzPpv2/NWdFj4ykVo8q1CBkna24gC84LQZceuHiTelEDRsxAwlcZnue"
      + "EYdy9sAGoKp4bs5ssL45g/IC4QKwsJqZ/FWoZZMyC9fE/0wTNKhQlxxkNh0ICwkII7cHBBAEAQAABnBpdHRlZABh"
      + "AFwSAAC1MSnbiBmEwXJJVaBDh5vds5+kTg0Gv9+X7RfYRWihHNy4kyQUXW85kq7/DB3hS/xpCo7W1YunsscNfWNV"
      + "4dm3WVsOSI9l8fVxerAKnqk39vktJqfhpPu5CsBrwqYDrAMAAQAGYS1vdmFsAWgAfBUAZ10eGrKR0t4ZwEZoLKYV"
      + "3rBtlpa9o43jmqGdXelGrjLtzheWMZPVfNuh9Ejo+6j+B9cgyk6vlkD7GD/M61EnE+u45pGz5jU+VHQSJqwn2FIh"
      + "j+D78OtW79V2fgTlCgdbNJJj4kIEXgQAAOrz4UOPCAAjcswXAAHS3XLWjXrzY/AvznZ3/ebjm3xLA6yqZOT93zNb"
      + "T0sYDLOYaBqdeEjODtY9tr0EtcW3Lgo12AaTZTlQjvWbdoJ7UG2thE4ZoD+m22xjNdCW2R3Q4Ud/uC7X7M1d/ZWe"
      + "hCoIdJIop6NRH+R14lCJHPqEBOl+EyFUTkRdbdtL33XkZtLb4NqsB6jkR9Hi6fSP8hc7fqKjNXMcAEM7IgcrthSv"
      + "k4nzYUI0dmIr/lXCJrsX7vqKuDYEI6fwpAsP++Tyt4T6yKqdC7Z/W0E5jom50hVVMKbZ3N3bPVzb07IHr/3EEJrG"
      + "lU9BgEtPy4q/IqfinulKX/J2ri5aO0zGzZDClI8g6anFrAkfSechin07BO/bDRvCvRc7c+PKJEKjwbIqzuGgMiRK"
      + "UYfWPc9CGdJqqK9zEWuOOa0RdBalyqjj1C5rN/wvenDjqHaMbGdGV3kOxa70QK5tGgTytLez+FbMZsYzBsR7eO6q"
      + "hPUu3nc+lsuxYetzI9yzkBGmAmxwIRFD7k5msU6Q29JFIeos12tWuCFjcyg9/Qy43/mg8gr7bVLr0D54aazQGh4X"
      + "oVzuH5LvnXsWjApc/pt3J2uwWJoJ/QjE7T3X9qtW5in1YCbh6eSKs95cQ/DmaxoELCBtONzrmVxEhCslt7vWfWa6"
      + "8dj1cpZYezHxwWcF/RSIFgYV2Z/kRNt4CtE7O8C73vURpntud75A+N5V+mCw8MrISV8cwexBKKpfdvBb6oTX3EDS"
      + "nF05gPPpLiggEwWimb0dGkaumw+3jeRoZE8GXtKVvf7IgUqBnZt56ZP34xuxTNBDW33RTX++cR62NZHJ3CeC0PEJ"
      + "/g+n0d6oKBwMbu5m8FdqvhTZkSTIVBhhLqmeu7rMU3K2Iq+2wxznO5C/71xg0mCeaMl17Dev1lV6n/UHGdK6OpLt"
      + "yc8l67ASIGubEclATrf02XHpBLZj2QR0gxR0XzawFyoI6J3pMJ41juG8qsPtI9w2XaAkcbxVUFR3JMP6kO+mwdQn"
      + "YleN5jsXzgrvjafBfFKQ2zmBffjhRO+WsytmcTQlGAy7DMGW3g6iOa3dGhGu6ByidaZxU2+CZOzZ3DwdkDYDjbvb"
      + "TNjteplZAf7vlWLf0RXzmvPB2cTrsG7Y84RI6CrB9fBnO3TyEeMqY903Cyyi0lkBv8eccLOORx7RhqDVG/Pn6dQk"
      + "6m12xsVg4zPdrOqORpEms1LK3wHngQZ+1Qz1xR97LPnV2tppndr4C0PkL1umzHvXZxuKzDZbthLYE/s9iXi2odf/"
      + "E4KIi7oMGkJQwmj3YYT2mzUk5fxnl2wZPEr2wa5ZrPgak5ALwwiV6WihJkufeWLpciUIKje7oHJ+4Ek1t/TIW083"
      + "x1sw5rubDc1WIOMq6rn/CgAVVguiyL7AFwW23C685ik9gzRcDP6mUJtCvICulD9M49iA/5LJIBazT3pm4R2FYXgX"
      + "C2hMgaz3q6YJfqmeJnrRnG1VNNSScFAt9CXmOoOT46D+TwnW7VUnCzUgn0HzPHBSOR8xXNBeMwF1C5DjWqFyQ1ps"
      + "mOjx+MV9O7EB4w832IIE3NVd4N4OJahIvVsoo6u1FpHkGQsw8CdwbmYtlMvvv4nPW5AWQcTRs18yiFtKYX3NhCiF"
      + "1UBxgS6+7bJTs8+gFZcLrFmi4DiaDUV5oTeHLCp799BRqnvENM+Y+d2saR8m1unqwuMZ8RZVfXSQYEpOZkP+yf31"
      + "Bi218U7/OlkwLHdJwFlfE1mSSIhViUqC8xfTWxKftaqzVXHdkLEiZZJjUwRsP7VIDoixeGt+glSkqOD6OMjCxgrH"
      + "o8lyKSaytWArVME1uakZayoWnJH9oxfKZND/X60wiveawpQVJBZWticMvjZMIK4eVAPH4UrKpoIpUZ/sqTSLRS8z"
      + "rUzlDn39xsIlWHqeH8abeX/sd32cun5+i03N7Yo2E/L04GjqVXvJby1NsBaLSAMdieA3Fn8wxGGSFAGzYb8vpnYi"
      + "+Ls/ZKndM0/rDGHO47xs23bnIaE78e/G/lqO6qb41mQ0/j2s3suQEQiTfs9RfTBxX9KXgw+uXkW9beUOt1jCMx7G"
      + "klfQENU2LB1lupR8GXmLPIhJmJn/4sGevNzjTXSOJ72GuPRkjykIUDiYIhpJQko37LOwlYJcoMeTLAXkro5WS/MN"
      + "chT+dSR2um9xKFYw6fB+IJo2ebN1K1EM1qXuntR1pIwEr+yox554ibGK21awD2an593vd0uKhPMEa6Zy2efo+Stt"
      + "zjMLnVl3MjOWaRTMyuXTvqN+woI5rzUKdVhV4l0PGTsQvmSSfv+ZayffkgmcoIgI1P1DCfp+pcadx6U/lZBf9r9W"
      + "Yy4hR+pjzgcQMKYQskt/Lde+MLXW66GRHYs5KlVIOigEnoCIDRTH2RuovGLxSzpJ5ltGnInYgw9d8i0voZzGPkd7"
      + "HQC50gq1nAtwiytG8/gdlgDadqi1ktiSyFjWgxUl6+dW1Q22I8gJRh3VXVBUWF5K13AENs8YZUCf0f4DzIgzu213"
      + "s4ZNAMzr/oOBuBCKdVKo4NROpUQu9HRXIht2txgl2iMmHeh7ekhnGb+9uFS19IKxSk/quYjjdiF1UGq62QZug2zy"
      + "GPblR7Ts5R6ocEh84JfwU96CEwpc5xsuraHv6n8mYBLjahOCh6mZORaTBIiOrxpltqqM2iPkFRD1y0mOh7wzNhUw"
      + "mSOSK1id5bgGWPdH0gysEnS7BzvlXg9obSen2vukGz27X0sDVsgNCND+ENXmL0rqu2YSjH5llEO7gfRjmx2ULgpI"
      + "yOd87hjtoMgt3JNYimN7gNXXczLEuvc+kRJU0Q2yR3rIseF/zrY8BjKIuFSCok2+pHb97iaNGCu5g31lWH5qa3Mr"
      + "edeyilo02G5f+dJFGkR2edzYUEsWTszhj0SNVqeK/sFg9WFPxATggmg/yPneQKetzfbRy+/GH86P+fYinkvE9Vcg"
      + "8+/y0dtoiblxi2Ko/hEO5Pe9VbwWmwHiUIjCaob/y1XWb1CyL74GjaUD5UgiPQN61uKkLz4YgmM1t7YEmBU0jGKo"
      + "utEiZQ1Gxyh5NM/fAk7B/tqbyqVwfW9dGQwv66tQVknfPPeB5REAYp+Vv2cZE9GFDCBj4jR6oGRSRK1CjKQNW95D"
      + "KaQ4Fc7B4hOXDtT0I5qrDmdtypjuZEtv88A9QBxR2uUbkSEAXIhS4WYbY56j5df+Le7hlviHRIL4KxE0+VkSOFjY"
      + "b4aFl2goVKjsynFBWFhgW5uAiWtVL6nq5Ts6rwGs5bJAIvEyFMUIADsy0yHqysF+JmuihPAVNiJCwUZAqYxVSy2U"
      + "ceBWdm7arMw0czBdWDbzFgyzrNsxDYa4xHxgO3KV45nHvMUj7rfDvb8oqd/u4VMY6YysGwxHG7avc8loV/snMrbW"
      + "C5GzttT3CvJfm7XnlNYyOIH7r9h/v6WOMFoY3JxlxwGcthaw5QpUsGYfcY2vcMTmG1uImNPPezp8WeH4ps8S00Ak"
      + "H2Mva71ncVrfTo6eB4kKeLcYWvuNej5fjoDX01MfpF72a06w0iBhwjsCIxp5pc2vnHikgoZdm8EeALXUll0xp8CT"
      + "v07IAArI5U0+YZSO0BQaE2zPGZVaXqq5Kbo32snFp2ZIQuc7w5EWlpj4I+qXTDJTbmZnMhF/SL3RPD2cpxQaH2KL"
      + "mdz2swwOWWGQ0XMn4lTfejeyNQlgtgNn4ep9YulDwjuE5nfw5GCgapWDTv3VFWW737ZkI8zpDIDJ64/eS+wpZN/f"
      + "8HsBytASQLI6XiBf+2xPWmpsrojg69h5cwCQ5oVM4Ztrhpz0V5R9m1NUeA4f2L7HSG2PfvQN3o4iUxaKPEgCanWS"
      + "mobgtJC015RmHExPpy2raxQCrfHCg+cbWw5m7kYTlJngu5u42cQ6tGfU55/jPKifISync9UbeIbQlNIxAYXG7MRJ"
      + "8Aw7yFIdLCJoHakFyrmomSU75Tj8wXPxDnQ/8tec05zQInYTcIXkYdgsf15eNv/XsVokPWgS6c6AvAGjjO9GToeI"
      + "zXTDYBUNwj7a36YpJuRhn61+Ek1M/YawntxeProwraJaSUVbj3BkUbkZcHi29Kth07nTppDCA6YuZY3BU1aL8j3R"
      + "Kdbz78djORYtr2SReUkhyvokEznhJgJbyU++DVjGEsyOCeEsbMG3l4kSisvi7qUAPMFB5w7U0gnkItvvWp4SPqSq"
      + "8ayJC1uHFjwXxX7OOT1X3GaSCO6BPZSAhDllO4uWBdJ22oIH0EuN/Nmu1I+kbfPSmsWByFShWfa/sSR7g/+XkJbb"
      + "rz5kx2+bqPsnyYzi6w7HxTV55v9EB/bO+93+urZj6mfYVKpgfpDy5eAEqjS5q2s20EWvbc4OAnKqoZoobmZ+nZJs"
      + "+a7uQtPju3NEAgxuIua+q64+MZ2wtFYXaSinK9jQn41JsPbjiHJSVL67VzuqZ3h87yRZmjeFRGSWZuismOkj6tZQ"
      + "QNKy0LfXJDmWcB4xljbYSYPvJK4CkVfB+m9d/4rH7O5+Xe15zj2so4VwEnLLyVdtbZcSvfY/4WPOFLRR6v27FMKQ"
      + "0LgFpeA4wl8TzR5ea3+Ieg632yB9D/BT7BJLNVcmeAdEkGv5f4ih2AMh5lQNsAgA5xHfCvzoC4TO2AaVhDrWZv+z"
      + "AQdClTSzN69qM2sB64s68aBLDGa89dcKmpfZvImCns2/AylIlIgS4m5x//ymB9aMTFqEbDQgDADWW1Yd3Q/w6bfw"
      + "FfDL7BKExHlKjZYIAI6Ger7Uvke/DRTpT9YMlbnPjg/nTANTFSiqVicw4LDohet9erpiFqfgC+3f+doxJhCORWqo"
      + "qNegngTNt1eM5fkfqo4cEqN9ZETko/HLltAJuaBxMCyA+4EQDUr1CtfJKWi7nOh2ti/hMzuNosD7bM6BpcMF3nKB"
      + "kKI78t0wEVLYrNNJwmJk5sSnO9A9THYyM8WRC0l4KnY2CirDo6bND029EY94ZXYb6SnVIGfFd7AeSeiXIu+63vEL"
      + "G10Bzv321/4Br20mkspQbl2/Af+Pmi5Aqk9yTk5fPAj4gFGd0yDL4ojlsNoJrrPKPmKXhBkTKciyMTnZbVdbj8Et"
      + "8eMRsRtcVDl/Phfm2giGSlTNxxNlIA2OZW1x0PGiIQK08VQH+wYZUdMHKceYLxaZVeOqb+j12a7JtHXxieqygBMK"
      + "maO6DinsBLiQYzcbl+LsJGqY8Ux8V1mssPtka+e2C7DAurQ0gm0mYoaKLFY8i256p1C/MWWA+LkL7btHWjjqUH6/"
      + "4sSMqyVYHO/xywNf9NuFfD855ILvyGHZE9R18dHo6qERd3ViJjlG+auQlm6z/ols7U22JHwfZl2zoZs4sbxpmFQo"
      + "WPFajXQSYztrAqini+b5n0Q5vX5hFOPVdSXsrjVstANbcAffZ9AWcNhSmcCvGA+hrR+fb+90yKa31eTma5jHOEUv"
      + "z1liDMeyrXen2hjSVdZoQrtM9mB/3HaEa6i++6Pw27G5ZGcIfMIbWBDUWp6U/yfZ4qw4SeFZJeG2etIVLu0T8aH8"
      + "/xUAiii/7v+EnjciBNH4ibV3zilhYo3B6tecco3RzcUl/+Dzgf721l20GSd32N10KbjndQVhe1VEyYX9+MfdaUjK"
      + "vw04I0k02ZwzGMa3bnILwJg2A5XLiGnmb4TuupnjAGkzSTbo2gCKu2qTZWCU3/SGTHpaXAecvSkoZWSDnMgZ4v3Y"
      + "02JI891cBtA0HLUhSjXNNshNVlB0hN0OoMxNtZbMCZPlykx9upGIpjKJG82K5SQsdPkEHSw64KOeku4tkQFJdPPC"
      + "T6VENSriMFSAPVq/GQo1X0CgzCA/zCm/T1UiIjwvFq1iPVAPTfF8zWH3kuK4BbH9K46T/PMg/mC/CW+RcEr1ferW"
      + "D5zq6V6eylckxV2G4U0aVc5qIsHpW6eHxAD4uI7vpzcPgbE5MfTvGwPYceuzxspKe6U21juydEJAHTpHYQiGBFRG"
      + "6QQuJ6rutsKevA8woFm/Ur19iddQlm6AE7DACR8lpYMCUvNgLLpkl1UT+ZMviwBuE6nGab6iisdaw/9Iwc3qgV9j"
      + "Mx8GFJQtqSiYuP5JPRbhYx2gxf71gEz/n0Ob2I4wPqn3kdJPoCWCSt6BSnXr9JwisW/tYxVC+LQAzkEk7Ag9SI6Y"
      + "yZEm+6I7"
  codec.from_base64(encoded) else panic("it's base64")
}

// This has version 1, and was packed before circled meant a groove.
pub fn old_catalog() -> List<u8> {
  encoded =
    "UFJMUwGPAAAAAAAAAAMAAMgA9AGwBGQAKAAEAAZwaXRzLWEEBgCHEwaMNwUBYgQGAJETBow3AAZncm9vdmUAPwCI"
      + "EwACIMllxw32jC2DMLwWfuz+fNWzPfBGMcxJKFuu8zxAqlDOsfPb0hBf/UOVqetCyxDIO1k5VI+LF/BXHgAEYmFs"
      + "bAAEAJwT/4FWT2YcACTbjflTYHHvsy4RRPS3YicbT0SPQdu56ap7WBwAJNuN+VNgce+zLhFE9LdiJxtPRI9B27np"
      + "qntYRwA6JbHGKUlySATsuox9N3CxP7BxFYKE1SUuPb9lHYXDt+kxrV8TjDdtWaza6ALBrFVRVMX+O4WZE1U2EZ20"
      + "hjMsYAFQFeb8AgD/Nk0QDw=="
  codec.from_base64(encoded) else panic("it's base64")
}
