expect Currency {}.show(1250) == "12.50"
expect Currency { symbol: "£" }.show(-5) == "-£0.05"
expect Currency { coin: 0.05 }.show(23) == "1.15"
expect Currency { symbol: "¥", coin: 10 }.show(85) == "¥850"
expect Currency { coin: 0.005 }.show(3) == "0.015"
expect Currency {}.show_fraction(fraction.of(1001, 2)) == "5.01"
expect Currency { symbol: "£" }.show_round(-5.0, 0) == "-£5"
expect Currency { symbol: "£" }.show_round(0.5, 1) == "£0.50"
