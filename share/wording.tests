import ./calendar { march, march_days }

expect water(1_250_000) == "1,250,000 m³"
expect day_text(march(7)) == "Sun 7 Mar 2027"

expect span_text(march_days(1, 1)) == "1 Mar 2027"
expect span_text(march_days(1, 3)) == "1–3 Mar 2027"
expect span_text(march_days(30, 33)) == "30 Mar – 2 Apr 2027"
expect span_text(march_days(306, 307)) == "31 Dec 2027 – 1 Jan 2028"

expect listed([]) == "" and listed(["A"]) == "A" and listed(["A", "B", "C"]) == "A, B and C"
