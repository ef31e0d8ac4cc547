# Parts counter lookups

A TCP server for the terminals at an auto parts counter. SPEC.md says what it's for.

    stet build
    tmp/main --listen 127.0.0.1:7040 --catalog sample/catalog.json
