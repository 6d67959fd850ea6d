# Heard It Next Door

A word party game for four to ten players, who reach its server with any line-by-line TCP client.

    stet build
    tmp/main --listen 127.0.0.1:9000
