expect clock(8 * 60 + 9) == "Monday 08:00"
expect clock(13 * minutes_per_day + 23 * 60 + 59) == "Sunday 23:50"
expect [degrees(-8.6), degrees(-0.2), degrees(4)] == ["−9°", "0°", "4°"]
expect [liters(0), liters(1), liters(12_300_000)] == ["0.0 L", "0.1 L", "12.3 L"]
expect watts(486) == "490 W"
expect [dollars(0), dollars(5), dollars(145_723)] == ["$0.00", "$0.05", "$1,457.23"]
