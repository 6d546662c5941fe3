# Scooter Slow Zone Packs

An HTTP service that fits a city's speed zones into each scooter's small memory. See SPEC.md.

    stet build && tmp/main    # serves at http://127.0.0.1:8080, and keeps its data in data/
