test "each limit begins at exactly its age" {
  limits = GapLimits.standard()
  expect limits.at(0s) == 1m and limits.at(24h - 1us) == 1m and limits.at(24h) == 5m
  expect limits.at(24h * 30) == 2h and limits.at(24h * 10_000) == 24h * 7
}

test "no gap is allowed in the future, or before the first tier" {
  expect GapLimits.standard().at(-1s) == 0s
  expect GapLimits.read("2d=1h")?.at(47h) == 0s
}

test "limits are written as they're read" {
  text = each("0s=1m,1d=5m,7d=20m,30d=2h,365d=7d", "90s=1.5s")
  expect GapLimits.read(text)?.text() == text
}

test "limits that are malformed, out of order or narrow with age are refused" {
  text =
    each("", "1d", "1d=", "1d=5", "2d=1m,1d=2m", "1d=1m,1d=2m", "0s=1h,7d=5m", "0s=-1m", "-1d=1m")
  expect GapLimits.read(text) is none
}
