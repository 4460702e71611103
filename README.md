# Oxbow

A board game for two, about pushing a river's bends outward until they pinch off into lakes. This is its server, and any line-by-line TCP client can play.

    stet build
    tmp/main --listen 127.0.0.1:9000
