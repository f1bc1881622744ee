# Denim Shrinkage Grouping Desk
A TCP server that turns test washes into a few groups of denim rolls, each with one enlarged cutting pattern.

    stet build
    TOKENS=ayse:$(openssl rand -hex 16) tmp/main --listen 127.0.0.1:7400 --data data
