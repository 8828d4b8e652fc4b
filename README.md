# Plateau reduction server

A TCP server where training workers report their losses and get their learning rates.

    stet build
    tmp/main --listen 127.0.0.1:7400 --rate 0.1
