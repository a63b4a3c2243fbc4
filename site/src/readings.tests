expect clock(8 * 60 + 9) == "Monday 08:00"
expect clock(13 * minutes_per_day + 23 * 60 + 59) == "Sunday 23:50"
expect [degrees(-8.6), degrees(-0.2), degrees(4)] == ["−9°", "0°", "4°"]
