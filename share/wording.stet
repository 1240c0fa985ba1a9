// How amounts and lists are written, on the page and in the server's refusals.

pub fn water(volume: Int) -> Text { "{volume.with_commas()} m³" }

expect water(1_250_000) == "1,250,000 m³"
