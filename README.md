# Baggage kiosk dialogue
A TCP server that takes an airline kiosk through checking in a party's bags.

    stet build
    tmp/main --listen 127.0.0.1:7400 --bookings sample/bookings.json
